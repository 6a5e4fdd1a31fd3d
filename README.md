# Monsoon Models in Lockstep
`monsoon` runs separate atmosphere, river and ocean programs on one simulated clock, and passes
their values over named pipes. When one reports an impossible value, leaks water, hangs or dies, it
stops them all, restores the last sound checkpoint and retries with smaller steps. It's for Linux.

## Try it
    stet build
    tmp/main check examples/monsoon.json
    tmp/main run examples/monsoon.json run/calm

That runs three toy models for 122 days, and ends with the water that each sent and received, and the
river's and the ocean's water budgets. A run that's stopped or killed goes on from its last
checkpoint when you give the same command again.

Now have the river fail on day 23 until its step is an hour or less, and then at any step:

    sed 's/"toy", "river"/&, "--fault", "nan", "--at", "23d", "--above", "1h"/' examples/monsoon.json > run/storm.json
    tmp/main run run/storm.json run/storm
    sed 's/"toy", "river"/&, "--fault", "nan", "--at", "23d"/' examples/monsoon.json > run/flood.json
    tmp/main run run/flood.json run/flood

The first recovers. The second gives up, and says where the trouble began. A river that loses half of
its water inside itself is caught in that same step:

    sed 's/"toy", "river"/&, "--fault", "leak", "--at", "23d"/' examples/monsoon.json > run/leak.json
    tmp/main run run/leak.json run/leak

Its report says:

    The trouble began with river, in the step from 23d to 23d3h: its water budget was off by -12867497875, and its tolerance is 0.
      It was given rain=493141299 by atmosphere.
      Before that step it had storage=25783624032.
      Its budget last balanced at 23d.

`tmp/main toy --help` lists the other faults.

The exit code is 0 if the season finished and 1 if the retries ran out. It's 2 if the description is
wrong or a model can't be started, and 3 if the folder or the system failed.

## Describing a season
Start from [examples/monsoon.json](examples/monsoon.json). To couple a model of your own, see
[PROTOCOL.md](PROTOCOL.md) and [examples/bucket.py](examples/bucket.py).

| Setting | What it is |
|-|-|
| `window` | How often the models meet. In each window they take turns, in the order that they're listed |
| `length`, `checkpoint_every` | Whole numbers of windows. There's also a checkpoint at the end |
| `retries` | How many times to retry before giving up, 3 by default |
| `exchanges` | Which output goes from which model to which. Each `water` output goes to one, or to several if each has a `share`. A `gain` or a `loss` goes to none |
| a model's `command` | Its program and arguments, with no shell. `{monsoon}` is this program |
| `step`, `min_step` | Its usual step, which needn't divide the window or match any other, and its shortest (1s by default). A season is refused if steps within those limits can't make up a window |
| `memory` | The most data that each of its processes may allocate (`ulimit -d`), apart from shared memory |
| `timeout` | How long it may take over one reply, in real time, before it counts as hung |
| `tolerance` | How far from zero its unexplained water may be, if it has a store. It's a whole number, 0 by default |
| `outputs` | Each has a `kind`, and a plausible `min` and `max`. Only a level's can be negative |

| Kind | What it is | Its range is |
|-|-|-|
| `water` | Water that a step sends to other models | per hour |
| `gain`, `loss` | Water that enters from outside or leaves for it, such as glacier melt or evaporation. The model needs a store | per hour |
| `store` | Water that the model holds, such as soil moisture. Other models may be given its value, which moves no water | for an instant |
| `level` | Any other number, such as a temperature. Other models may be given its value | for an instant |

Each failure halves every model's step, down to its `min_step`. The usual steps and a full set of
retries come back with the first checkpoint that's past all the failures.

If a model refuses a checkpoint or comes back from it with wrong levels or stores, the run goes back
to the one before, or to the start. If a model dies, hangs or talks nonsense as it restores, the next
attempt tries that checkpoint once more, and the run goes back if any model fails to restore it then.
Either way, nothing is set aside or leaves the results until there's a new checkpoint.

A window's last step is cut short. If that would take it below `min_step`, the model's window is
divided evenly instead, to the second and with the longer steps first. It has as many steps as it
would have had, or as many whole `min_step`s as fit if that's fewer. So a late retry's steps may be
above `min_step`.

## Sharing water
A `water` output can go to several models, if each of its exchanges has a `share`:

    { "from": "sky", "field": "rain", "to": "land", "share": 3 },
    { "from": "sky", "field": "rain", "to": "sea", "share": 1 }

A share is a whole number from 1 to 1000000, and the water is divided in proportion. A lone receiver
gets it all, with or without one. Only water has shares, and they can't change between runs in one
folder.

Water comes in whole units, so what's divided is all that the output has sent since the season began.
Even one unit at a time is shared properly, and the same total gives the same parts at any steps. A
part is within one unit of its exact share if there are up to four receivers, and within half a unit
more for each doubling of that number.

Each part travels as any water does, so it's a window late only for a receiver that's earlier in the
list than the sender. The sender's `out` rows and budget have the whole amount, and each receiver's
`in` rows and budget have its own part. The summary has a line for each receiver, in the models'
order:

    sky.rain to sea: 200 sent, 100 received, 100 still on its way
    sky.rain to land: 600 sent, 600 received

## Water budgets
A model with a store has a budget. Its unexplained water is what its stores hold now, less what they
held at the season's start, less all that it has received and gained, plus all that it has sent and
lost. So a leak is negative. Water that's still on its way has been sent, but not received.

A step that leaves this further from zero than the model's `tolerance` is a failure, with the usual
rollback and retries. The count runs from the season's start, through every checkpoint and restart.
You can change a `tolerance` between runs, and it applies to the steps from then on. The summary ends
with a line for each budget:

    river budget: 50 at the start, 400 received, 0 gained, 240 sent, 0 lost, 207 at the end, -3 unexplained

## What a run leaves
| In its folder | |
|-|-|
| `results.csv` | Each step's inputs and outputs, up to the last checkpoint, with times in seconds |
| `checkpoints/` | All of them. To free space, delete `models/` in old ones, but keep the rest. A run can't go back to those, so leave the last few whole |
| `logs/` | What each model printed in each attempt. Logs have no size limit |
| `troubles.log`, `report.txt` | Every failed attempt, and the explanation if the run gave up |
| `set-aside/` | Checkpoints that turned out to be damaged, or were replaced after a model couldn't restore them |

Models are trusted to use only their own pipes and the folders that their requests name, and to keep
out of the rest of the run's folder. Nothing enforces that.

With the toys, a season of two million steps takes about 35 seconds and 8 MB of memory. A row costs
about the same however many outputs and exchanges there are. Two million rows from a 50 by 50 grid
take about 2 seconds.

## Stopping a run, or moving its folder
After Ctrl-C, SIGTERM or SIGHUP, results.csv has exactly the rows up to the last checkpoint. A run
that's making a checkpoint count, or replacing some, finishes that first.

**After SIGKILL, Ctrl-\ or a power cut, results.csv may be cut short,** even in the middle of a number,
so that its last row looks whole. The same goes for a disk that fails or fills up. Don't use the
results until the next run has mended them.

If a run's folder is moved or deleted, the run stops within about a second, with exit code 3 and
`out was moved or deleted`. It blames no model, and leaves alone whatever is now at that path. A moved
folder goes on from its last checkpoint when you run it. Two limits remain:
- Models know the folder only by its path. One that's saving at that very moment may write in
  `scratch/` of a folder that has taken its place, and so spoil a save of the run that's there. One
  that's starting or restoring may open that folder's pipes, logs or checkpoints.
- A deletion is noticed once it has got as far as the folder's `lock`. Until then, the run may report a
  missing file or a failed save, or add files so that `rm -r` has to be repeated.

## What's proved, and what's tested
Proved, for any season that's accepted, and whatever the models reply:
- **Water.** All that a model sends is divided among that output's receivers, with no unit lost or
  counted twice. By the end of a window, a receiver that's later in the list than the sender has been
  given all of its part. An earlier one has been given all that was sent before that window. How the
  water is spread over the receiver's steps is only tested.
- **Shares.** A receiver's part depends on the total that the output has sent, and not on the steps.
  It's as close to its exact share as "Sharing water" says. Starting the totals at zero, and refusing
  a share that has changed, are only tested.
- **Budgets.** Each step adds just its recorded water, gains and losses to its own model's budget,
  and sets what's held to the sum of its stores. Its outputs are passed on and recorded only if that
  budget is then within the tolerance, and the check refuses no budget that's within it. Starting a
  budget from the reply to `start` is only tested.
- **Values.** A step's outputs are passed on and recorded only if they're the numbers in the model's
  reply, and each is in its range. A range per hour is scaled to the step and rounded outward to whole
  units, so any `max` above 0 allows one unit in each step, however short. That scaling, comparing a
  store with its range, accepting good replies, and which level or store a model is given are only
  tested.
- **Results.** Each step's inputs and outputs are written once, for the next checkpoint. They're added
  to results.csv only after that checkpoint counts. Copying them there, and taking them out if it's
  set aside, are only tested. So is that the windows cover the whole season, with no gap.
- **Steps.** No model is given a step that's shorter than its `min_step` or longer than its `step`.
  Its steps follow one another, and cover each window exactly.
- **Saving.** A checkpoint counts only after every model has said that it has saved there, and has
  reported the levels and stores of its last step. Its files are hashed and synced to disk first.
  That this survives a kill or a power cut is only tested.
- **Restoring.** All the models are asked to restore the same checkpoint, and must come back with its
  levels and stores. If the run goes back because a model can't, nothing is set aside or leaves the
  results until a new checkpoint's files are on disk. A checkpoint whose files have changed can be set
  aside at once, even if a model changed them. When the run goes back, and that it picks the latest
  sound checkpoint, are only tested.
- **Late replies.** A reply counts only if it has the tag of the request that's waiting. A run never
  uses a tag twice, and saves each attempt's number before using it.
- **Stopping.** Every attempt ends with an order to stop the models, and there's a retry only if that
  reported success. That the processes really stop is only tested.
- **Signals.** Checkpoints are added or set aside, and the results changed, only in work that's shielded
  from signals, and a replacement is one piece of such work. That the shield holds is only tested.
- **Retries.** A run can't retry for ever, and gives up only when it has counted more failures than
  `retries`. Each of those halves the step that windows are divided by, down to `min_step`. That a
  checkpoint past the failures brings back the retries and the usual steps is only tested. So is that
  a hung model is noticed.

All of those rely on these jobs, which are only tested:
- reading the season's description, with its steps, ranges, shares and tolerances
- writing each request to the right model's pipe, and reading the replies
- listing and hashing files, and reading back what the coupler saved, such as the water's totals, the
  budgets and the attempt's number
- wording the summary and the report
- keeping to the folder that the run began in, and noticing that it has gone

They also assume that nothing else changes what's in the run's folder during a run.

Checked before each restore: that the models' folders have just the files that they saved, with the
same SHA-256, and that any water on its way belongs to one of the season's exchanges and is due within
the next window.

Tested on a simulated disk: a power cut or a disk error at each write of a season, and each fault in
each toy, with results that must equal a clean run's (a leak, only in the toys with a store).
Generated seasons, with any exchanges, shares, steps and failures, must give the results that their
models saw. With generated leaks, just the steps beyond a tolerance must fail, and each budget must
be what the results add up to. After any run of failed restores, each attempt must start from the
right checkpoint. The folder is moved or replaced at each point of a season, and unfinished saves are
drawn with any permissions and links.

Tested with real processes: each fault, budgets and shared water past 63 bits, memory limits, huge
replies, deaths before long requests, the signals and the time that a model gets to stop, helpers that
escape a process group, models that are slow to die, and killing the coupler in the middle of a save.
So are stopping a run as its checkpoints change, two runs at one path, read-only saves, and the cost of
a row with up to 20,000 outputs.

The coupler can't tell if a model with no store loses water inside itself, or if a model saves a
wrong state that still has the right levels and stores.

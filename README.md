# Monsoon Models in Lockstep
`monsoon` is for a researcher whose models have to run a season together, though each is a separate
program with its own time step. An atmosphere may step in minutes, a river in hours and an ocean in
days. You describe the models, what they exchange and which values are plausible. `monsoon` starts
them, keeps them on one simulated clock, passes their values over named pipes, and has them all save
a checkpoint from time to time.

If a model reports an impossible value, leaks water, hangs or dies, `monsoon` stops them all, goes
back to the last sound checkpoint and retries with smaller steps. If the retries keep failing, it
tells you where the trouble began. It runs on Linux.

## Running a season
The program has three toy models built in, and examples/monsoon.json couples them for 122 days. In the
project's folder, build the program as `tmp/main`, and give it that description and a folder for the
run:

    stet build
    tmp/main run examples/monsoon.json run/calm

It logs the attempt and each checkpoint to standard error. Then it prints the water that was sent and
received, and a budget for each model that holds water:

    Finished at 122d.
    atmosphere.rain: 866273119541 sent, 866273119541 received
    river.runoff: 850795625601 sent, 850795625601 received
    river budget: 0 at the start, 866273119541 received, 0 gained, 850795625601 sent, 0 lost, 15477493940 at the end, 0 unexplained
    ocean budget: 0 at the start, 850795625601 received, 0 gained, 0 sent, 0 lost, 850795625601 at the end, 0 unexplained

The results are in run/calm/results.csv, which has a row for each input and output of each step:

    start,end,model,direction,field,value
    0,1500,atmosphere,in,sea_temperature,29
    0,1500,atmosphere,out,rain,990029

If a run is stopped or killed, give the same command again, and it goes on from its last checkpoint.
To look for mistakes in a description without running it, use `tmp/main check examples/monsoon.json`.

The exit code is 0 if the season finished and 1 if the retries ran out. It's 2 if the description is
wrong or a model can't be started, and 3 if the folder or the system failed.

## Seeing a model go wrong
The toys misbehave on request, and `tmp/main toy --help` lists their faults. Here the river fails on
day 23 until its step is an hour or less:

    sed 's/"toy", "river"/&, "--fault", "nan", "--at", "23d", "--above", "1h"/' examples/monsoon.json > run/storm.json
    tmp/main run run/storm.json run/storm

The third attempt gets past that day, and the season finishes. The log has these lines:

    attempt 1 failed: river, in the step from 23d to 23d3h: runoff was NaN, and must be a whole number from 0 to 3000000000
    attempt 2 starts from 20d, with steps of 12m30s, 1h30m, 12h
    attempt 2 failed: river, in the step from 23d to 23d1h30m: runoff was NaN, and must be a whole number from 0 to 1500000000
    attempt 3 starts from 20d, with steps of 6m15s, 45m, 6h
    checkpoint at 30d

Here the river loses half of its water inside itself, whatever its step:

    sed 's/"toy", "river"/&, "--fault", "leak", "--at", "23d"/' examples/monsoon.json > run/leak.json
    tmp/main run run/leak.json run/leak

No retry helps, so the run gives up. Its report begins:

    Gave up after 4 failed attempts.

    The trouble began with river, in the step from 23d to 23d3h: its water budget was off by -12867497875, and its tolerance is 0.
      It was given rain=493141299 by atmosphere.
      Before that step it had storage=25783624032.
      Its budget last balanced at 23d.

## Describing a season
Start from [examples/monsoon.json](examples/monsoon.json). To couple a model of your own, see
[PROTOCOL.md](PROTOCOL.md) and [examples/bucket.py](examples/bucket.py).

| Setting | What it is |
|-|-|
| `window` | How often the models meet. In each window they take turns, in the order that they're listed, so water for an earlier model arrives one window later |
| `length`, `checkpoint_every` | Whole numbers of windows. There's also a checkpoint at the end |
| `retries` | How many times to retry before giving up, 3 by default |
| `exchanges` | Which output goes from which model to which. Each `water` output goes to one, or to several if each has a `share`. A `gain` or a `loss` goes to none |
| a model's `command` | Its program and arguments, with no shell. `{monsoon}` is this program |
| `step`, `min_step` | Its usual step, which needn't divide the window or match any other, and its shortest (1s by default). A season is refused if steps within those limits can't make up a window |
| `memory` | The most data that each of its processes may allocate (`ulimit -d`). It doesn't cover shared memory or the stack. A value above your shell's hard limit is reported as `access is denied` |
| `timeout` | How long it may take over one reply, in real time, before it counts as hung |
| `tolerance` | How far from zero its unexplained water may be, if it has a store. It's a whole number, 0 by default |
| `outputs` | Each has a `kind`, and a plausible `min` and `max`. Only a level's can be negative |

| Kind | What it is | Its range is |
|-|-|-|
| `water` | Water that a step sends to other models | per hour |
| `gain`, `loss` | Water that enters from outside or leaves for it, such as glacier melt or evaporation. The model needs a store | per hour |
| `store` | Water that the model holds, such as soil moisture. Other models may be given its value, which moves no water | for an instant |
| `level` | Any other number, such as a temperature. Other models may be given its value | for an instant |

A range per hour is scaled to the step and rounded outward to whole units, so any `max` above 0 allows
one unit in each step, however short.

## Retries
Each failure halves every model's step, down to its `min_step`. The usual steps and a full set of
retries come back with the first checkpoint that's past all the failures.

If a model refuses a checkpoint or comes back from it with wrong levels or stores, the run goes back
to the one before, or to the start. If a model dies, hangs or talks nonsense as it restores, the next
attempt tries that checkpoint once more, and the run goes back if any model fails to restore it then.
Either way, nothing is set aside or leaves the results until there's a new checkpoint.

Before a restore, the checkpoint's files are compared with the SHA-256 that each had when it was saved.
If they have changed, the run goes back to the one before. That checkpoint can be set aside at once,
even if it was a model that changed it.

A window's last step is cut short. If that would take it below `min_step`, the model's window is
divided evenly instead, to the second and with the longer steps first. It has as many steps as it
would have had, or as many whole `min_step`s as fit if that's fewer. So a late retry's steps may be
above `min_step`.

## Sharing water
A `water` output can go to several models, if each of its exchanges has a `share`:

    { "from": "sky", "field": "rain", "to": "land", "share": 3 },
    { "from": "sky", "field": "rain", "to": "sea", "share": 1 }

A share is a whole number from 1 to 1000000, and the water is divided in proportion. A lone receiver
gets it all, with or without one. Only water has shares, and they can't change between runs in one
folder.

Water comes in whole units, so what's divided is all that the output has sent since the season began.
Even one unit at a time is shared properly, and the same total gives the same parts at any steps. A
part is within one unit of its exact share if there are up to four receivers, and within half a unit
more for each doubling of that number.

Each part travels as any water does, so it's a window late only for a receiver that's earlier in the
list than the sender. The sender's `out` rows and budget have the whole amount, and each receiver's
`in` rows and budget have its own part. The summary has a line for each receiver, in the models'
order:

    sky.rain to sea: 200 sent, 100 received, 100 still on its way
    sky.rain to land: 600 sent, 600 received

## Water budgets
A model with a store has a budget. Its unexplained water is what its stores hold now, less what they
held at the season's start, less all that it has received and gained, plus all that it has sent and
lost. So a leak is negative. Water that's still on its way has been sent, but not received.

A step that leaves this further from zero than the model's `tolerance` is a failure, with the usual
rollback and retries. The count runs from the season's start, through every checkpoint and restart.
You can change a `tolerance` between runs, and it applies to the steps from then on. The summary ends
with a line for each budget:

    river budget: 50 at the start, 400 received, 0 gained, 240 sent, 0 lost, 207 at the end, -3 unexplained

## What a run leaves
| In its folder | |
|-|-|
| `results.csv` | Each step's inputs and outputs, up to the last checkpoint, with times in seconds |
| `checkpoints/` | All of them. To free space, delete `models/` in old ones, but keep the rest. A run can't go back to those, so leave the last few whole |
| `logs/` | What each model printed in each attempt. Logs have no size limit |
| `troubles.log`, `report.txt` | Every failed attempt, and the explanation if the run gave up |
| `journal.json` | The count of attempts, and the failures that the run hasn't got past |
| `set-aside/` | Checkpoints that turned out to be damaged, or were replaced after a model couldn't restore them |

Take care with these:
- Don't save over results.csv during a run, as an editor might. That leaves a gap in it until the next
  run.
- Don't put a checkpoint back from `set-aside/` after an earlier one was replaced. It would be taken
  as sound, though it's from another history.
- A damaged journal.json stops every run in that folder, with exit code 3.
- No part of the folder can be a link that leads out of it.
- Until there's a checkpoint, another season that you run in the folder inherits the failures of an
  interrupted run, and so starts with smaller steps and fewer retries.

Models are trusted to use only their own pipes and the folders that their requests name, and to keep
out of the rest of the run's folder. Nothing enforces that.

With the toys, a season of two million steps takes about 35 seconds and 8 MB of memory. A row costs
about the same however many outputs and exchanges there are. Two million rows from a 50 by 50 grid
take about 2 seconds.

## Stopping a run, or moving its folder
After Ctrl-C, SIGTERM or SIGHUP, results.csv has exactly the rows up to the last checkpoint. A run
that's making a checkpoint count, or replacing some, finishes that first. A run that's stuck printing
to a pipe that nobody reads needs Ctrl-\ or SIGKILL.

**After SIGKILL, Ctrl-\ or a power cut, results.csv may be cut short,** even in the middle of a number,
so that its last row looks whole. The same goes for a disk that fails or fills up. Don't use the
results until the next run has mended them.

If a run's folder is moved or deleted, the run stops within about a second, with exit code 3 and
`out was moved or deleted`. It blames no model, and leaves alone whatever is now at that path. A moved
folder goes on from its last checkpoint when you run it. Two limits remain:
- Models know the folder only by its path. One that's saving at that very moment may write in
  `scratch/` of a folder that has taken its place, and so spoil a save of the run that's there. One
  that's starting or restoring may open that folder's pipes, logs or checkpoints.
- A deletion is noticed once it has got as far as the folder's `lock`. Until then, the run may report a
  missing file or a failed save, or add files so that `rm -r` has to be repeated.

## What's proved
The compiler proves the following for any season that's accepted, whatever the models reply. The proofs
assume that nothing else changes the run's folder during a run, and they rely on the first list of jobs
in the next section.
- **Water.** All that a model sends is divided among that output's receivers, with no unit lost or
  counted twice. By the end of a window, a receiver that's later in the list than the sender has been
  given all of its part. An earlier one has been given all that was sent before that window.
- **Shares.** A receiver's part depends on the total that the output has sent, and not on the steps.
  It's as close to its exact share as "Sharing water" says.
- **Budgets.** Each step adds just its recorded water, gains and losses to its own model's budget,
  and sets what's held to the sum of its stores. Its outputs are passed on and recorded only if that
  budget is then within the tolerance, and the check refuses no budget that's within it.
- **Values.** A step's outputs are passed on and recorded only if they're the numbers in the model's
  reply, and each has passed the check of its range.
- **Results.** Each step's inputs and outputs are written once, for the next checkpoint. They're added
  to results.csv only after that checkpoint counts.
- **Steps.** No model is given a step that's shorter than its `min_step` or longer than its `step`.
  Its steps follow one another, and cover each window exactly.
- **Saving.** A checkpoint counts only after every model has said that it has saved there, and has
  reported the levels and stores of its last step. Its files are hashed and synced to disk first.
- **Restoring.** All the models are asked to restore the same checkpoint, and must come back with its
  levels and stores. Once a run has gone back because a model can't restore, it sets nothing aside and
  takes nothing out of the results until a new checkpoint's files are on disk.
- **Checks before a restore.** Each time, the coupler checks that the models' files have the same names
  and SHA-256 as when they were saved, and that any water on its way is due within the next window.
- **Late replies.** A reply counts only if it has the tag of the request that's waiting. A run never
  uses a tag twice, and saves each attempt's number before using it.
- **Stopping.** Every attempt ends with an order to stop the models, and there's a retry only if that
  reported success.
- **Signals.** Checkpoints are added or set aside, and the results changed, only in work that has asked
  for signals to wait. A replacement of checkpoints is one piece of such work.
- **Retries.** A run can't retry for ever, and gives up only when it has counted more failures than
  `retries`. Each of those halves the step that windows are divided by, down to `min_step`.

## What's only tested
The proofs rely on these jobs:
- The season's description is read correctly, with its steps, ranges, shares and tolerances.
- Each request is written to the right model's pipe, and the replies are read from it.
- Files are listed and hashed, and what the coupler saved is read back as it was.
- The run keeps to the folder that it began in, and notices when that has gone.

These aren't proved either:
- **Water and shares.** A sender's water is spread evenly over the receiver's steps. The totals start
  at zero, and a share that has changed between runs is refused.
- **Budgets.** A budget starts from the stores in the model's reply to `start`.
- **Values.** A range is scaled to the step, a store is compared with its range exactly, and a good
  reply is accepted. A model is given each level or store as it was at the start of the window.
- **Results.** The windows cover the whole season with no gap. A checkpoint's rows are copied to
  results.csv, and taken out again if it's set aside.
- **Saving and restoring.** A checkpoint survives a kill or a power cut. A run goes back just when
  "Retries" says, and picks the latest sound checkpoint.
- **Stopping and signals.** The models' processes really stop, and a signal really waits.
- **Retries.** A hung model is noticed. A checkpoint past the failures brings back the retries and the
  usual steps.
- **Reports.** The summary and the report put the run's figures into words correctly.

The tests in src/ use a simulated disk. They try a power cut or a disk error at each write of a season,
and each fault in each toy, and the results must equal a clean run's. (They try a leak only in the toys
with a store.) Generated seasons, with any exchanges, shares, steps and failures, must give the results
that their models saw. With generated leaks, just the steps beyond a tolerance must fail, and each
budget must be what the results add up to. After any run of failed restores, each attempt must start
from the right checkpoint. The tests also move or replace the folder at each point of a season, and
leave unfinished saves with any permissions and links.

The scripts in test/ use real processes. They try each fault, budgets and shared water past 63 bits,
memory limits, huge replies, and deaths before long requests. They check the signals and the time that
a model gets to stop, with helpers that escape a process group and models that are slow to die. They
kill the coupler in the middle of a save, stop it as its checkpoints change, and start two runs at one
path. They also try read-only saves, go on with a folder that an earlier build wrote, and measure the
cost of a row with up to 20,000 outputs.

To run the proofs and all the tests, use `stet prove` and then `stet test --scripts`.

The coupler can't tell if a model with no store loses water inside itself, or if a model saves a
wrong state that still has the right levels and stores.

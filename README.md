# Monsoon Models in Lockstep
`monsoon` runs separate atmosphere, river and ocean programs on one simulated clock, and passes
their values over named pipes. When one reports an impossible value, hangs or dies, it stops them
all, restores the last sound checkpoint and retries with smaller steps. It's for Linux.

## Try it
    stet build
    tmp/main check examples/monsoon.json
    tmp/main run examples/monsoon.json run/calm

That runs three toy models for 122 days, and ends with the water that each sent and received. A run
that's stopped or killed goes on from its last checkpoint when you give the same command again.

Now have the river fail on day 23 until its step is an hour or less, and then at any step:

    sed 's/"toy", "river"/&, "--fault", "nan", "--at", "23d", "--above", "1h"/' examples/monsoon.json > run/storm.json
    tmp/main run run/storm.json run/storm
    sed 's/"toy", "river"/&, "--fault", "nan", "--at", "23d"/' examples/monsoon.json > run/flood.json
    tmp/main run run/flood.json run/flood

The first recovers. The second gives up, and says where the trouble began. `tmp/main toy --help`
lists the other faults.

The exit code is 0 if the season finished and 1 if the retries ran out. It's 2 if the description is
wrong or a model can't be started, and 3 if the folder or the system failed.

## Describing a season
Start from [examples/monsoon.json](examples/monsoon.json). To couple a model of your own, see
[PROTOCOL.md](PROTOCOL.md) and [examples/bucket.py](examples/bucket.py).

| Setting | What it is |
|-|-|
| `window` | How often the models meet. In each window they take turns, in the order that they're listed |
| `length`, `checkpoint_every` | Whole numbers of windows. There's also a checkpoint at the end |
| `retries` | How many times to retry before giving up, 3 by default |
| `exchanges` | Which output goes from which model to which. Each water output goes to exactly one |
| a model's `command` | Its program and arguments, with no shell. `{monsoon}` is this program |
| `step`, `min_step` | Its usual step, which needn't divide the window or match any other, and its smallest (1s by default) |
| `memory` | The most data that each of its processes may allocate (`ulimit -d`) |
| `timeout` | How long it may take over one reply, in real time, before it counts as hung |
| `outputs` | Each is `water` or a `level`, with a plausible `min` and `max`. Water's are per hour |

Each failure halves every model's step. The usual steps and a full set of retries come back with the
first checkpoint that's past all the failures.

## What a run leaves
| In its folder | |
|-|-|
| `results.csv` | Each step's inputs and outputs, up to the last checkpoint, with times in seconds |
| `checkpoints/` | All of them. To free space, delete `models/` in old ones, but keep the rest |
| `logs/` | What each model printed in each attempt |
| `troubles.log`, `report.txt` | Every failed attempt, and the explanation if the run gave up |
| `set-aside/` | Checkpoints that turned out to be damaged |

With the toys, a season of two million steps takes about 35 seconds and 8 MB of memory.

## What's proved, and what's tested
Proved:
- In an exchange of water, what was sent always equals what was received plus what's waiting, and
  nothing is left waiting once the receiver has caught up. How a step's water is shared out, and that
  each model is connected to the right exchanges, are only tested.
- A step's outputs are passed on only after a check that each is in its range. Scaling water's range
  to the step, and accepting good values, are only tested.
- A checkpoint is committed only after every model has answered its request to save and its levels
  have been checked. It gets its name only after a sync, and its rows are appended to the results only
  after that. That the levels and files are the right ones is only tested.
- A reply counts only if it has the tag of the request that's waiting. Reading the tag, and never
  using one twice, are only tested.
- Every attempt ends with a call to stop the models. That they really stop is only tested.
- The retry policy shortens a step at each failure, until it's at `min_step`, and a checkpoint from
  before a failure doesn't restore the retries. That the coupler follows the policy, gives up and
  explains why is only tested.

Checked as it runs: a checkpoint's files against their SHA-256 before each restore, and the levels
that the models report after it.

Tested on a simulated disk: a power cut or a disk error at each write of a season, and each fault in
each toy, with results that must equal a clean run's. Tested with real processes: each fault, memory
limits, helpers that escape a process group, and killing the coupler in the middle of a save.

The coupler can't tell if a model loses water inside itself, or saves a wrong state that still has
the right levels.

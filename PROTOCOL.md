# How a model talks to the coupler
A model is any program that answers requests, one line for one line. It starts in the coupler's
working folder, with these variables. Whatever it prints goes to its log.

| Variable | What it names |
|-|-|
| `MONSOON_REQUESTS` | a named pipe to read requests from |
| `MONSOON_REPLIES` | a named pipe to write replies to. Flush each line |
| `MONSOON_FOLDER` | the run's folder. A request's FOLDER is relative to it |

The pipes can be opened in either order. When the requests end, the model should exit. It also
inherits descriptor 3, which holds the folder's lock and needs no attention. Any helpers that it
started are killed as it exits, so it should first wait for those that are still writing.

## Requests
Words are separated by spaces, and times are whole seconds since the season began.

| Request | The model | It replies with |
|-|-|-|
| `TAG start` | sets up the start of the season | its levels and stores |
| `TAG restore TIME FOLDER` | loads what it saved, and changes and adds nothing there | its levels and stores |
| `TAG step TIME LENGTH NAME=VALUE…` | advances by LENGTH, with these inputs | all its outputs |
| `TAG save TIME FOLDER` | writes its whole state in that empty folder, and closes the files | its levels and stores |

The first request is `start` or `restore`. The coupler chooses each step's LENGTH, which is always
from the model's `min_step` to its `step`. It can be shorter than usual in a retry, or to fit a window.

## Replies
A reply is `TAG ok NAME=VALUE…`, or `TAG error` and a reason. It repeats the request's TAG, which is
the attempt's number, a dot and the request's number. A line from another attempt is thrown away.

    1.1 start
                      1.1 ok storage=0
    1.2 step 0 10800 rain=52000
                      1.2 ok runoff=900 storage=51100

- **Water** is the amount for the whole step, as a whole number that fits in 63 bits. Choose a unit
  that's small enough, and keep any fraction in the model for its next step. An input can be
  the sum of several of the sender's steps, so leave room for that too.
- **A level** is a decimal number, such as `28.4` or `1.5e-3`. As an input, it has the value that it
  had at the start of the window.
- **A store** is water that the model holds at the end of the step. It's written as water is, in the
  same unit, and is exact. As an input, it has the value that it had at the start of the window, and
  brings no water.
- **A gain** is water that entered the model from outside in the step, and **a loss** is water that
  left for the outside. Both are written as water is, and are never inputs.
- If a model has a store, its stores have to change by what it received and gained, less what it
  sent and lost. The differences add up from its reply to `start`, and a step that takes their total
  beyond the model's `tolerance` is a failure.
- The levels and stores in a reply to `save` have to be those of the last step, and so do those in a
  later reply to `restore`. That's how the coupler knows that it has the same state back.
- A save has at least one file, and nothing but plain files and folders. Don't save a hard link to a
  working file, since that checkpoint is set aside once the linked file changes.

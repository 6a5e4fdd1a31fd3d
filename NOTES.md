# Notes

## Open questions
None.

## Rules that must always hold
1. The rain that one model sends is the rain that its receivers get between them, to the last unit,
   and each receiver's part follows its share, whatever the models' steps are.
2. A checkpoint counts only once every model has finished saving and its values have passed the
   checks, even if the coupler is killed midway.
3. Nothing from an abandoned attempt, not even a late message in a pipe, reaches my results.
4. No impossible value, and no step that takes a model beyond its tolerance, ever reaches another
   model, a checkpoint or my results.
5. When one model goes wrong, all of them are stopped, with whatever they started, and all go back
   to the same checkpoint.
6. Retries take smaller steps and don't go on for ever. When they run out, I'm told where the
   trouble began.
7. No model is ever given a step shorter than its `min_step` or longer than its `step`, and its
   steps cover every window exactly.
8. A model that can't restore never costs me a checkpoint or a result until there's a new checkpoint
   to replace it. The exception is a checkpoint whose files have changed, which can be set aside at
   once, even if a model changed them.
9. Each budget's figures are exactly what the opening stores and my results add up to, whatever was
   retried, rolled back or killed on the way.
10. Asking a run to stop never leaves results.csv out of step with its checkpoints, or a replacement
    of checkpoints half done.
11. A run never makes a checkpoint count in any folder but the one that it began in.

## Other rules
Water and numbers:
- Water that's still on its way at the end is delivered if the season is made longer.
- Which receiver gets an odd unit depends on the models' order, and not on that of the exchanges.
- A `share` or a `tolerance` may be written as `3.0` or `1e6`. A `tolerance` may also be past 63 bits,
  if it's written in digits.
- Large amounts are exact. An input of water is the whole sum, even past 63 bits, and no season is
  refused for allowing that. A store is compared with its range to the last unit.
- A budget is checked only after a step. So if a `tolerance` is lowered below what's already
  unexplained, the checkpoint restores, and the next step fails unless it comes back within it.

Going on from an earlier run:
- Between runs in one folder, anything may change but the window, the models' names and order, their
  outputs' names and kinds, and the exchanges. Any new value of a `share` changes the exchanges, even
  from 3 and 1 to 6 and 2, and so does adding or removing a lone receiver's.
- A season that's already long enough isn't run again.
- A run that gave up has all its retries again when it's restarted. One that was killed or
  interrupted keeps its count and its smaller steps.
- results.csv is rebuilt from the checkpoints at the start of each run, so edits to it are lost.

Checkpoints:
- A checkpoint's files have changed if anything in a model's folder is edited, added, removed or
  swapped for a link, even by that model as it restores. A file that's put elsewhere in the checkpoint
  is ignored. If a checkpoint's rows are lost, every later one is set aside too.
- A restored model's levels and stores are wrong if they're changed, missing or out of range.
- If a run goes back past a checkpoint that a model can't restore, and makes no new one, the next run
  tries the latest again. It also gets its second chance again after an attempt that was killed or
  interrupted, since that attempt may have restored it.
- An unfinished save is removed whatever its permissions, and what its links lead to isn't touched.
  A finished one that the coupler may not read stops the run with exit code 3.

Failures:
- Where the trouble began is the failure that's earliest in the season, among those not yet got past.
- A waiting model's death is noticed at its next request, however long that is, and the report names
  that request. One that's alive and doesn't read it has hung.
- A reply of over a mebibyte is a failure of the model's.
- A reply is quoted up to its first 200 bytes, less any split character. A rejected value or an
  undeclared name that was longer then ends in `...`, and a refusal or nonsense has no mark.
- An abandoned model gets SIGTERM, and SIGKILL a second later. At the end of a season, the models
  first have the longest `timeout` to exit by themselves. A retry waits for the killed models to go.
  The run stops if one is still there after five minutes, or 30 seconds if it had been asked to stop.

The run's folder:
- A run refuses a folder that another run is using, or that has files in it and isn't a run's.
- `checkpoints/` and the other names at the top of a run's folder may be links, to something that
  exists inside it.
- A folder also counts as moved or deleted if a folder above it is moved, if the link that it was
  named by leads elsewhere, or if its `lock` has gone, as after `rm -r out/*`.
- A signal to stop also waits while the results are rebuilt, however long that takes. A second Ctrl-C
  never hurries a run.

The toys:
- When a toy leaks half of an odd amount, the odd unit goes too.
- The toy ocean takes `rain`, `runoff` or both, and counts them alike.

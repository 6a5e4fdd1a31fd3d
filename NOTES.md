# Notes

## Open questions
None.

## Rules that must always hold
1. The rain that one model sends is the rain that its receivers get between them, to the last unit,
   whatever their steps.
2. A checkpoint counts only once every model has finished saving and its values have passed the
   checks, even if the coupler is killed midway.
3. Nothing from an abandoned attempt, not even a late message in a pipe, reaches my results.
4. An impossible value never reaches another model or my results.
5. When one model goes wrong, all of them are stopped, with whatever they started, and all go back
   to the same checkpoint.
6. Retries take smaller steps and don't go on for ever. When they run out, I'm told where the
   trouble began.
7. No model is ever given a step shorter than its `min_step` or longer than its `step`, and its
   steps cover every window exactly.
8. A model that can't restore never costs me a checkpoint or a result until there's a new checkpoint
   to replace it.
9. No step that takes a model beyond its tolerance ever reaches another model, a checkpoint or my
   results.
10. Each budget's figures are exactly what the opening stores and my results add up to, whatever was
    retried, rolled back or killed on the way.
11. Each receiver's part of an output follows its share, whatever the models' steps are.
12. Asking a run to stop never leaves results.csv out of step with its checkpoints, or a replacement
    of checkpoints half done.
13. A run never makes a checkpoint count in any folder but the one that it began in.

## Other rules
- Water for a model that's earlier in the list arrives one window later. What's still on its way at
  the end is reported, and is delivered if the season is made longer.
- Shares divide all that an output has sent since the season began, so rounding never adds up. Which
  receiver gets an odd unit depends on the models' order, and not on that of the exchanges.
- A `share` may be written as `3.0` or `1e6`. Any change to its value is a change to the exchanges,
  even from 3 and 1 to 6 and 2, and so is adding or removing a lone receiver's.
- An input of water is the exact sum, even past 63 bits. No season is refused because its ranges
  would allow that.
- A store is compared with its range to the last unit, however large they are.
- A `tolerance` may be past 63 bits if it's written in digits. Below that, `1e6` will do too.
- A budget is checked only after a step. So if a `tolerance` is lowered below what's already
  unexplained, the checkpoint restores, and the next step fails unless it comes back within it.
- Between runs in one folder, anything may change but the window, the models' names and order, their
  outputs' names and kinds, and the exchanges. A season that's already long enough isn't run again.
- A checkpoint is set aside if its files have changed, and the run goes back to the one before. If a
  checkpoint's rows are lost, every later one is set aside too.
- A restored model's levels and stores are wrong if they're changed, missing or out of range.
- If a run goes back past a checkpoint that a model can't restore, and makes no new one, the next run
  tries the latest again.
- Two failed restores only add up if they're in consecutive attempts. An attempt that's killed or
  interrupted between them may have restored the checkpoint, so it gets its second chance again.
- Models restore from the checkpoint itself, and mustn't write there. If one does, the checkpoint's
  files have changed, whether or not the restore succeeded.
- Adding a file or a folder to a model's folder in a checkpoint is a change, and so is swapping one
  for a link. A file that's put elsewhere in the checkpoint is ignored, since no model is given it.
- A run that gave up has all its retries again when it's restarted. One that was killed or
  interrupted keeps its count and its smaller steps.
- Where the trouble began is the failure that's earliest in the season, among those not yet got past.
- A waiting model's death is noticed at its next request, however long that is, and the report names
  that request. One that's alive and doesn't read it has hung.
- An abandoned model gets SIGTERM, and SIGKILL a second later. At the end of a season, the models
  first have the longest `timeout` to exit by themselves.
- A retry waits for the killed models to go. If one is still there after five minutes, the run stops.
  A run that had already been asked to stop waits only 30 seconds.
- A reply of over a mebibyte is a failure of the model's.
- A rejected value or an undeclared name in a reply is quoted up to its first 200 bytes, less any
  split character, and then `...` if there was more. A refusal or nonsense is cut there with no mark.
- An unfinished save is removed whatever its permissions, and what its links lead to isn't touched.
  A finished one that the coupler may not read stops the run with exit code 3.
- A run refuses a folder that another run is using, or that has files in it and isn't a run's.
- `checkpoints/` and the other names at the top of a run's folder may be links, to something that
  exists inside it.
- A folder also counts as moved or deleted if a folder above it is moved, if the link that it was
  named by leads elsewhere, or if its `lock` has gone, as after `rm -r out/*`.
- A signal to stop waits while the results are rebuilt or a checkpoint is made to count, however long
  that takes, and a second Ctrl-C doesn't hurry it. Ctrl-\ kills the run at once, as SIGKILL does.
- results.csv is rebuilt from the checkpoints at the start of each run, so edits to it are lost.
- When a toy leaks half of an odd amount, the odd unit goes too.
- The toy ocean takes `rain`, `runoff` or both, and counts them alike. The toy river takes only `rain`.

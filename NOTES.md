# Notes

## Open questions
- SPEC.md doesn't say whose steps shrink in a retry. Every model's do, since the one that fails may
  only be the victim of the one before it.
- SPEC.md doesn't say whether the models compute at the same time. They take turns, so that the
  river gets today's rain today and a season's results can be repeated exactly.

## Rules that must always hold
1. The rain that one model sends is the rain that the next receives, to the last unit, whatever
   their steps.
2. A checkpoint counts only once every model has finished saving and its values have passed the
   checks, even if the coupler is killed midway.
3. Nothing from an abandoned attempt, not even a late message in a pipe, reaches my results.
4. An impossible value never reaches another model or my results.
5. When one model goes wrong, all of them are stopped, with whatever they started, and all go back
   to the same checkpoint.
6. Retries take smaller steps and don't go on for ever. When they run out, I'm told where the
   trouble began.

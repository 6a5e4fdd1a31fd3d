# Reviews

## 2027-01-07, at e3d8d4d
Two bugs, both about the run's folder. None in shares, budgets or the water's totals.

Tried with the built program, and found right:
- 150 drawn seasons of 3 to 7 real models, with shares from 1 to 1000000, crashes, NaNs, leaks and
  kills, each made longer twice with its exchanges and outputs reordered. The rows, parts, budgets
  and summaries agreed with exact fractions.
- 19 spellings of a `share`, extreme levels through a checkpoint, and saved files with odd names.
- 200 receivers, 4,000 outputs, 100,000 saved files, and 1.7 million amounts on their way in one
  checkpoint. The slowest took 54s.
- Manifests, rows, saved files and results cut short. A folder that's reached by a link, moved or
  copied between runs. Three runs at once, `nohup`, a suspended coupler and a flood of stale lines.

### Bugs
Both use this `s.json` and `sky.sh`:

    {"length": "1d", "window": "1d", "checkpoint_every": "1d", "exchanges": [], "models": [
      {"name": "sky", "command": ["sh", "sky.sh"], "step": "1d", "memory": "64M", "timeout": "9s",
       "outputs": [{"name": "heat", "kind": "level", "min": 0, "max": 9}]}]}

    while read tag verb time last; do
      if [ $verb = step ]; then sleep ${PAUSE:-0}; fi
      if [ $verb = save ]; then (cd "$MONSOON_FOLDER/$last" && echo x > state && eval "$SAVE") || exit 1; fi
      echo "$tag ok heat=0"
    done < "$MONSOON_REQUESTS" > "$MONSOON_REPLIES"

**1. If a folder is replaced while its run is going, a season finishes with rows missing.** The
researcher starts afresh, and has forgotten that the first run is still in the background:

    PAUSE=2 monsoon run s.json out &
    sleep 1; rm -r out                  # or: mv out old
    PAUSE=3 monsoon run s.json out
    monsoon run s.json out

- Right: one of the two runs stops with an error, and doesn't touch the other's work. A run that
  exits with 0 has every step in results.csv, here `0,86400,sky,out,heat,0`. NOTES.md keeps two runs
  out of one folder, and README.md says that the results have each step up to the last checkpoint.
- Seen: the first run makes a checkpoint in the second's folder, prints `Finished at 1d.` and exits
  with 0, but results.csv has only its header. The second blames `sky` for a failed save, and exits
  with 3. The third finds the checkpoint sound and exits with 0, and there are still no rows.
- With two different three-day seasons, the second's command ended by printing the first's summary,
  `1600 sent, 1600 received`. The rows began on the second day, and added up to 1200.

**2. A read-only folder in an unfinished save stops the retry, and every later run.** A model gets one
by copying read-only input, such as its grid, into its save. Here its first save also fails. Run it
without root's power to ignore permissions:

    export SAVE='mkdir grid; touch grid/f; chmod a-w grid; [ $tag != 1.3 ]'
    monsoon run s.json out

- Right: attempt 2 runs, and the season finishes. SPEC.md retries a model that dies, and PROTOCOL.md
  allows any plain files and folders in a save. The same save is accepted when nothing fails.
- Seen: `monsoon: out/scratch: access is denied` and exit code 3, with no retry. Every later run ends
  the same way, until `chmod -R u+w out/scratch`. It also happens if it's another model that fails
  its save, or if the coupler is killed during one, which README.md says a run goes on from.

### For the owner to decide
Each of these was seen, and may be deliberate.
- **Retries can let too much water through.** A range is rounded outward to whole units in each step,
  so any `max` above 0 allows a unit a step. A model that sends 3 an hour against a `max` of 1 fails
  at 1h and 30m, passes at 15m, and finishes the day with 72 sent. It takes a coarse unit. At the
  other end, a `max` of 1e17 accepts 100000000000000007.
- **A model that leaves a file in its checkpoint, and dies restoring, costs a checkpoint at each
  attempt.** One run took a finished 6d season's results back to 2d, with nothing to replace them,
  and then advised moving `checkpoints/2d` away. NOTES.md forbids writing there, but its rule 8
  makes no exception, and a library may leave a lock file unasked.
- **With every `models/` deleted, running a finished season again empties results.csv,** even if the
  models can't then be started. With only the last kept, one refused restore starts the season again,
  and its first checkpoint replaces all the others. The rows are still in `set-aside/`.
- **An older results.csv that's saved over it during a run,** as by an editor, leaves a gap in the
  middle, and the run exits with 0. The next run mends it.
- **Checkpoints can't be moved to another disk and linked.** With `checkpoints/`, or one old
  checkpoint, as such a link, a run exits with 3 and advice about package.stet. Nothing is lost.
- **A journal.json that's cut short stops every run** with exit code 3, though the checkpoints are sound.
- **The log can name a step that no model is given.** With a window and `step` of 1d and a `min_step`
  of 13h, a retry says `with steps of 13h`, and repeats the step of 1d.
- **The gaps that README.md names are real.** A model filled 512M of shared memory under a `memory`
  of 64M, and the example's atmosphere, which has no store, leaked unnoticed.

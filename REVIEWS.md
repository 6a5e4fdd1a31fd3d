# Reviews

## 2027-01-07, at e3d8d4d
Two bugs, both about the run's folder. None in shares, budgets or the water's totals.

Tried with the built program, and found right:
- 150 drawn seasons of 3 to 7 real models, with shares from 1 to 1000000, crashes, NaNs, leaks and
  kills, each made longer twice with its exchanges and outputs reordered. The rows, parts, budgets
  and summaries agreed with exact fractions.
- 19 spellings of a `share`, extreme levels through a checkpoint, and saved files with odd names.
- 200 receivers, 4,000 outputs, 100,000 saved files, and 1.7 million amounts on their way in one
  checkpoint. The slowest took 54s.
- Manifests, rows, saved files and results cut short. A folder that's reached by a link, moved or
  copied between runs. Three runs at once, `nohup`, a suspended coupler and a flood of stale lines.

### Bugs
Both use this `s.json` and `sky.sh`:

    {"length": "1d", "window": "1d", "checkpoint_every": "1d", "exchanges": [], "models": [
      {"name": "sky", "command": ["sh", "sky.sh"], "step": "1d", "memory": "64M", "timeout": "9s",
       "outputs": [{"name": "heat", "kind": "level", "min": 0, "max": 9}]}]}

    while read tag verb time last; do
      if [ $verb = step ]; then sleep ${PAUSE:-0}; fi
      if [ $verb = save ]; then (cd "$MONSOON_FOLDER/$last" && echo x > state && eval "$SAVE") || exit 1; fi
      echo "$tag ok heat=0"
    done < "$MONSOON_REQUESTS" > "$MONSOON_REPLIES"

**1. If a folder is replaced while its run is going, a season finishes with rows missing.** The
researcher starts afresh, and has forgotten that the first run is still in the background:

    PAUSE=2 monsoon run s.json out &
    sleep 1; rm -r out                  # or: mv out old
    PAUSE=3 monsoon run s.json out
    monsoon run s.json out

- Right: one of the two runs stops with an error, and doesn't touch the other's work. A run that
  exits with 0 has every step in results.csv, here `0,86400,sky,out,heat,0`. NOTES.md keeps two runs
  out of one folder, and README.md says that the results have each step up to the last checkpoint.
- Seen: the first run makes a checkpoint in the second's folder, prints `Finished at 1d.` and exits
  with 0, but results.csv has only its header. The second blames `sky` for a failed save, and exits
  with 3. The third finds the checkpoint sound and exits with 0, and there are still no rows.
- With two different three-day seasons, the second's command ended by printing the first's summary,
  `1600 sent, 1600 received`. The rows began on the second day, and added up to 1200.

**2. A read-only folder in an unfinished save stops the retry, and every later run.** A model gets one
by copying read-only input, such as its grid, into its save. Here its first save also fails. Run it
without root's power to ignore permissions:

    export SAVE='mkdir grid; touch grid/f; chmod a-w grid; [ $tag != 1.3 ]'
    monsoon run s.json out

- Right: attempt 2 runs, and the season finishes. SPEC.md retries a model that dies, and PROTOCOL.md
  allows any plain files and folders in a save. The same save is accepted when nothing fails.
- Seen: `monsoon: out/scratch: access is denied` and exit code 3, with no retry. Every later run ends
  the same way, until `chmod -R u+w out/scratch`. It also happens if it's another model that fails
  its save, or if the coupler is killed during one, which README.md says a run goes on from.

### For the owner to decide
Each of these was seen, and may be deliberate.
- **Retries can let too much water through.** A range is rounded outward to whole units in each step,
  so any `max` above 0 allows a unit a step. A model that sends 3 an hour against a `max` of 1 fails
  at 1h and 30m, passes at 15m, and finishes the day with 72 sent. It takes a coarse unit. At the
  other end, a `max` of 1e17 accepts 100000000000000007.
- **A model that leaves a file in its checkpoint, and dies restoring, costs a checkpoint at each
  attempt.** One run took a finished 6d season's results back to 2d, with nothing to replace them,
  and then advised moving `checkpoints/2d` away. NOTES.md forbids writing there, but its rule 8
  makes no exception, and a library may leave a lock file unasked.
- **With every `models/` deleted, running a finished season again empties results.csv,** even if the
  models can't then be started. With only the last kept, one refused restore starts the season again,
  and its first checkpoint replaces all the others. The rows are still in `set-aside/`.
- **An older results.csv that's saved over it during a run,** as by an editor, leaves a gap in the
  middle, and the run exits with 0. The next run mends it.
- **Checkpoints can't be moved to another disk and linked.** With `checkpoints/`, or one old
  checkpoint, as such a link, a run exits with 3 and advice about package.stet. Nothing is lost.
- **A journal.json that's cut short stops every run** with exit code 3, though the checkpoints are sound.
- **The log can name a step that no model is given.** With a window and `step` of 1d and a `min_step`
  of 13h, a retry says `with steps of 13h`, and repeats the step of 1d.
- **The gaps that README.md names are real.** A model filled 512M of shared memory under a `memory`
  of 64M, and the example's atmosphere, which has no store, leaked unnoticed.

## 2027-01-07, at f32a848
Three more bugs: one when a run is stopped, and two when a model has a grid of outputs. This review
looked where the one above didn't, and didn't try its two bugs again.

Tried with the built program, and found right:
- About 2,000 SIGINTs, SIGTERMs, SIGHUPs and SIGQUITs at drawn moments of 60 seasons. None was blamed
  on a model or cost a checkpoint, and each season ended with a clean run's rows and summary.
- 1,500 retries with only 64 descriptors, and a kill after each of seven odd failures.
- Models that leave helpers behind, an ignored SIGCHLD, a closed input and commands that can't start.
- Folders and saved files whose names aren't UTF-8, a season of 3,000 years, 13 spellings of a level
  and 20 odd settings.
- README.md's examples. The build from before shares gave the same rows, and its folders resumed.

### Bugs
**1. Stopping a run can leave results.csv cut off, even in the middle of a number.** This sends
SIGTERM just as the first checkpoint is made. Ctrl-C does the same.

    sed 's/"25m"/"5s"/; s/"1m"/"1s"/' examples/monsoon.json > s.json
    monsoon run s.json out &
    until [ "$(cat out/results.csv | head -2 | wc -l)" = 2 ]; do :; done; kill $!; wait

- Right: results.csv has whole rows, up to `checkpoints/10d`. README.md says that it has each step up
  to the last checkpoint, and a researcher may well stop a run in order to look at it.
- Seen: in 5 tries of 5, `checkpoints/10d` counted, but results.csv had under 4 of its 26 MB, and
  ended in mid-row. The only message was `interrupted; run it again to go on`. After a SIGKILL, the
  last row was `111740,111745,atmosphere,out,rain,1095`, which looks whole. The next run mends it.
- With a checkpoint each day, about 3% of the drawn signals left results.csv a checkpoint behind.

The other two use this `grid.py`. It has an output for each cell, since an output is just one number.

    import json, os, sys
    role, cells = sys.argv[1], [f"rain_{i:04}" for i in range(int(sys.argv[2]))]
    if role not in ("sky", "land"):  # It's the season's length.
        def model(name, step, outputs):
            return dict(name=name, step=step, outputs=outputs, memory="1G", timeout="1m",
                        command=["python3", "grid.py", name, sys.argv[2]])
        rain = [dict(name=cell, kind="water", min=0, max=1e9) for cell in cells]
        print(json.dumps(dict(length=role, window="1d", checkpoint_every=role,
            models=[model("sky", "25m", rain), model("land", "3h", [])],
            exchanges=[{"from": "sky", "field": cell, "to": "land"} for cell in cells])))
        sys.exit()
    env, out = os.environ, "".join(f" {cell}=1234567" for cell in cells) * (role == "sky")
    with open(env["MONSOON_REPLIES"], "w", buffering=1) as replies:
        for line in open(env["MONSOON_REQUESTS"]):
            tag, verb, *words = line.split(maxsplit=3)
            if verb == "save": open(f"{env['MONSOON_FOLDER']}/{words[1].strip()}/state", "w").close()
            replies.write(f"{tag} ok{out * (verb == 'step')}\n")
            if role == "land" and "DIE" in env: os.kill(os.getpid(), 9)

**2. A dead model is reported as hung, if its request is over 64 KB.** Here `land` is killed just after
it has started, as it might be for lack of memory:

    python3 grid.py 1d 4000 > s.json
    DIE=1 monsoon run s.json out

- Right: `it was killed by signal 9` and `Its memory is limited to 1024M`, with no wait, as with 3000
  cells. NOTES.md says that a waiting model's death is noticed at its next request.
- Seen: each of the four attempts waits out the whole `timeout`. The report says `it didn't reply
  within 60s`, and nothing of a signal or of memory. With levels, 2,700 inputs were fine and 2,800
  weren't.

**3. A season on a 50 by 50 grid takes minutes, where seconds would do.** The models do no work:

    python3 grid.py 122d 2500 > s.json
    monsoon run s.json out

- Right: about as long as `grid.py 12200d 25`, which has the same 20,130,000 rows and a hundred times
  the steps. That takes 40s.
- Seen: 300s. With the models in C, the two took 28s and 228s. A row costs 2 microseconds with 100
  cells, 5 with 1,000 and 20 with 4,000.

### For the owner to decide
Each of these was seen, and may be deliberate.
- **A save may have a hard link, though not a symbolic one.** A model that linked its working file
  into each save had five checkpoints accepted. At its first failure all five were set aside, and
  results.csv was emptied. PROTOCOL.md doesn't warn of it.
- **A checkpoint from another history is taken as sound.** After a run had replaced `2d`, moving the
  old `3d.1` back from `set-aside/` gave a summary of 300 sent, with rows that added up to 207. Nothing
  says that one mustn't be put back.
- **Ctrl-C just as checkpoints are replaced can leave neither the old nor the new.** After refused
  restores, it left `checkpoints/` empty, `1d` and `2d` in `set-aside/`, and the new `1d` in `scratch/`.
  The gap is about a millisecond here, but NOTES.md's rule 8 makes no exception.
- **Until there's a checkpoint, another season inherits an interrupted run's failures.** One with a
  different model began at an eighth of its step, and gave up at its first failure. Its report blamed
  a model that it doesn't have.
- **`memory` doesn't cover the stack.** After `ulimit -s unlimited`, which Fortran models often use,
  one filled 512M under a `memory` of 64M. README.md names only shared memory.
- **A `memory` above the shell's hard `ulimit -d`** gives `can't start sky: sh: access is denied`,
  with no word about memory.
- **A model's helpers get no time at the end of a season.** One that's still writing the model's own
  output is killed as the model exits, and the run exits with 0 after a line about `group: :tree`.
- **If a model's `stet-exec` parent is killed, its helpers survive the retry.** They ran on after the
  season had finished, and the next run was told that another was using the folder.
- **A huge flow that's exactly at its `max` can be refused.** With 9.1e17 an hour, a step of 3h may
  send only 2729999999999999500, and not 2730000000000000000.
- **`logs/`, `set-aside/` and results.csv can't be links out of the folder either.** A run exits with
  3. A `scratch` that's a link is removed without a word, though what it led to is kept.

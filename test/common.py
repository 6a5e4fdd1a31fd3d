"""Helpers for the scripts that run the built program, $PROGRAM. Each starts in an empty folder."""
import csv
import json
import os
import subprocess
import time
from collections import Counter
from contextlib import contextmanager
from pathlib import Path

PROGRAM = os.environ["PROGRAM"]
EXAMPLES = Path(__file__).resolve().parent.parent / "examples"


def describe(name, **changes):
    """Writes the example as NAME.json. A change is to a setting, or to a model's settings."""
    season = json.loads((EXAMPLES / "monsoon.json").read_text())
    for model in season["models"]:
        model.update(changes.pop(model["name"], {}))
    season.update(changes)
    Path(f"{name}.json").write_text(json.dumps(season))


# A model that only saves a file. QUIRKS is run before each reply, whose values are in $out.
SHELL_MODEL = """
while read tag verb time last rest; do
  attempt=${tag%.*} out= state="$MONSOON_FOLDER/$last/state"
  if [ $verb = save ]; then echo sound > "$state"; fi
  QUIRKS
  echo "$tag ok $out"
done < "$MONSOON_REQUESTS" > "$MONSOON_REPLIES"
"""


def describe_counting(name, window, step, min_step, quirks="", **changes):
    """Writes a season whose river sends the sea 1 for each step, and the time at which it began."""
    def model(name, lines, **settings):
        command = ["sh", "-c", SHELL_MODEL.replace("QUIRKS", lines)]
        return dict(name=name, command=command, memory="64M", timeout="5s", **settings)

    fields = ["steps", "starts"]
    counts = 'if [ $verb = step ]; then out="steps=1 starts=$time"; fi\n'
    outputs = [dict(name=field, kind="water", min=0, max=1e12) for field in fields]
    season = dict(length=window, window=window, checkpoint_every=window)
    season["models"] = [
        model("river", counts + quirks, step=step, min_step=min_step, outputs=outputs),
        model("sea", "", step=window, outputs=[]),
    ]
    season["exchanges"] = [{"from": "river", "field": field, "to": "sea"} for field in fields]
    describe(name, **{**season, **changes})


def summary(end, steps, starts):
    """What a run of such a season prints."""
    return (
        f"Finished at {end}.\nriver.steps: {steps} sent, {steps} received\n"
        f"river.starts: {starts} sent, {starts} received\n"
    )


def command(name, folder=None):
    """It runs NAME.json, in a folder of the same name unless another is given."""
    return [PROGRAM, "run", f"{name}.json", folder or name]


def run(name, exit_code=0, folder=None):
    done = subprocess.run(command(name, folder), capture_output=True, text=True, timeout=120)
    assert done.returncode == exit_code, (name, done)
    return done


@contextmanager
def started(name, output=subprocess.DEVNULL):
    """Starts a run in the background, and kills it if it outlasts the block."""
    coupler = subprocess.Popen(command(name), stdout=output, stderr=output, text=True)
    try:
        yield coupler
    finally:
        coupler.kill()


def wait_until(condition, patience=30, pause=0.01, during=None):
    """Fails if it takes too long, or if the run `during` ends first. Times are in seconds."""
    deadline = time.monotonic() + patience
    while not condition():
        assert time.monotonic() < deadline, "waited too long"
        assert during is None or during.poll() is None, during
        if pause:
            time.sleep(pause)


def check_refused(name, *phrases):
    """Both commands refuse NAME.json with these phrases, and no folder is made for it."""
    checked = subprocess.run([PROGRAM, "check", f"{name}.json"], capture_output=True, text=True)
    for done in checked, run(name, 2):
        assert done.returncode == 2 and done.stdout == "", done
        assert all(phrase in done.stderr for phrase in phrases), done
    assert not Path(name).exists()


def results(name):
    return Path(name, "results.csv").read_text()


def check_water(name):
    """Checks that the rows cover the time once, and that they agree with the models' own books."""
    totals, last, clocks = Counter(), {}, Counter()
    with open(Path(name, "results.csv")) as file:
        for row in csv.DictReader(file):
            key = row["model"], row["field"]
            assert int(row["start"]) == clocks[key], row
            clocks[key], last[key] = int(row["end"]), row["value"]
            if row["field"] in ("rain", "runoff"):
                totals[key] += int(row["value"])

    rain, runoff = totals["atmosphere", "rain"], totals["river", "runoff"]
    assert len(set(clocks.values())) == 1, clocks
    assert totals["river", "rain"] == rain > 0 and totals["ocean", "runoff"] == runoff > 0
    assert int(last["river", "storage"]) == rain - runoff
    assert int(last["ocean", "fresh_water"]) == runoff
    return rain


def toy(model, fault, *options, **settings):
    return {"command": ["{monsoon}", "toy", model, "--fault", fault, *options], **settings}


def living_models(name):
    """The ids of the processes that were started for a run, at any depth."""
    mark = f"MONSOON_FOLDER={Path(name).resolve()}".encode()
    found = []
    for file in Path("/proc").glob("[0-9]*/environ"):
        try:
            if mark in file.read_bytes().split(b"\0"):
                found.append(int(file.parent.name))
        except OSError:
            pass  # It has just exited, or it's another user's.
    return found

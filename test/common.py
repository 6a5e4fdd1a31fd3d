"""Runs the built program, $PROGRAM, and checks what it leaves. Each script starts in an empty folder."""
import csv
import os
import subprocess
import time
from collections import Counter
from contextlib import contextmanager
from pathlib import Path

PROGRAM = os.environ["PROGRAM"]


def command(name, folder=None):
    """It runs NAME.json, in a folder of the same name unless another is given."""
    return [PROGRAM, "run", f"{name}.json", folder or name]


def run(name, exit_code=0, folder=None):
    done = subprocess.run(command(name, folder), capture_output=True, text=True, timeout=120)
    assert done.returncode == exit_code, (name, done)
    return done


@contextmanager
def started(name, output=subprocess.DEVNULL):
    """Starts a run in the background, and kills it if it outlasts the block."""
    coupler = subprocess.Popen(command(name), stdout=output, stderr=output, text=True)
    try:
        yield coupler
    finally:
        coupler.kill()


def wait_until(condition, patience=30, pause=0.01, during=None):
    """Fails if it takes too long, or if the run `during` ends first. Times are in seconds."""
    deadline = time.monotonic() + patience
    while not condition():
        assert time.monotonic() < deadline, "waited too long"
        assert during is None or during.poll() is None, during
        if pause:
            time.sleep(pause)


def check_refused(name, *phrases):
    """Both commands refuse NAME.json with these phrases, and no folder is made for it."""
    checked = subprocess.run([PROGRAM, "check", f"{name}.json"], capture_output=True, text=True)
    for done in checked, run(name, 2):
        assert done.returncode == 2 and done.stdout == "", done
        assert all(phrase in done.stderr for phrase in phrases), done
    assert not Path(name).exists()


def results(name):
    return Path(name, "results.csv").read_text()


def check_water(name):
    """Checks that the rows cover the time once, and that they agree with the models' own books."""
    totals, last, clocks = Counter(), {}, Counter()
    with open(Path(name, "results.csv")) as file:
        for row in csv.DictReader(file):
            key = row["model"], row["field"]
            assert int(row["start"]) == clocks[key], row
            clocks[key], last[key] = int(row["end"]), row["value"]
            if row["field"] in ("rain", "runoff"):
                totals[key] += int(row["value"])

    rain, runoff = totals["atmosphere", "rain"], totals["river", "runoff"]
    assert len(set(clocks.values())) == 1, clocks
    assert totals["river", "rain"] == rain > 0 and totals["ocean", "runoff"] == runoff > 0
    assert int(last["river", "storage"]) == rain - runoff
    assert int(last["ocean", "fresh_water"]) == runoff
    return rain


def living_models(name):
    """The ids of the processes that were started for a run, at any depth."""
    mark = f"MONSOON_FOLDER={Path(name).resolve()}".encode()
    found = []
    for file in Path("/proc").glob("[0-9]*/environ"):
        try:
            if mark in file.read_bytes().split(b"\0"):
                found.append(int(file.parent.name))
        except OSError:
            pass  # It has just exited, or it's another user's.
    return found

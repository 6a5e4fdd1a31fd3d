#!/usr/bin/env python3
"""A run's folder is moved, deleted or replaced while the run is using it."""
import subprocess
from contextlib import ExitStack
from pathlib import Path

from common import living_models, results, run, started, wait_until
from descriptions import SKY_AND_LAND_SUMMARY, describe_sky_and_land


def on_second_day(action):
    return f'if [ "$verb $time $attempt" = "step 86400 1" ]; then {action}; fi'


def check_stopped(name, exit_code, output, log):
    assert (exit_code, output) == (3, "") and "failed" not in log, (exit_code, output, log)
    assert log.endswith(f"monsoon: {name} was moved or deleted\n"), log


def run_until_stopped(name):
    done = run(name, 3)
    check_stopped(name, done.returncode, done.stdout, done.stderr)
    assert not living_models(name)


def contents(folder):
    return {path.relative_to(folder): path.is_file() and path.read_bytes() for path in Path(folder).rglob("*")}


describe_sky_and_land("clean")
run("clean")

describe_sky_and_land("out", on_second_day("mv out old; cp -a old out; cp -a old copy"))
run_until_stopped("out")
assert contents("out") == contents("copy")
done = run("out", folder="old")
assert done.stdout == SKY_AND_LAND_SUMMARY and "starts from 1d" in done.stderr, done
assert results("old") == results("clean")

describe_sky_and_land("deleted", on_second_day("rm -r deleted"))
run_until_stopped("deleted")
assert not Path("deleted").exists()

# It doesn't wait for a long step to end, however the folder is taken away.
for move in [
    "rm -r above/out", "mv above/out away", "mv above away", "mv above/out away; ln -s ../away above/out",
    "mv above/out away; touch above/out", "mv above away; touch above",
]:
    describe_sky_and_land("slow", on_second_day(f"{move}; sleep 60"))
    Path("above").mkdir()
    done = run("slow", 3, folder="above/out")
    check_stopped("above/out", done.returncode, done.stdout, done.stderr)
    subprocess.run("rm -rf above away", shell=True, check=True)

# A forgotten run gets to its checkpoint while a second is at the same point, in a new folder.
for index, removal in enumerate(["rm -r NAME", "mv NAME NAME.old", "rm -r NAME/*"]):
    name = f"twice{index}"
    waits = 'if [ "$verb $time" = "step 0" ]; then touch WHO.waits; until [ -e WHO.go ]; do sleep 0.01; done; fi'
    runs = []
    with ExitStack() as background:
        for who in f"{name}.first", f"{name}.second":
            if runs:
                subprocess.run(removal.replace("NAME", name), shell=True, check=True)
            describe_sky_and_land(name, waits.replace("WHO", who))
            runs.append(background.enter_context(started(name, subprocess.PIPE)))
            wait_until(Path(f"{who}.waits").exists)
        before = contents(name)
        Path(f"{name}.first.go").touch()
        output, log = runs[0].communicate(timeout=60)
        check_stopped(name, runs[0].returncode, output, log)
        assert contents(name) == before
        Path(f"{name}.second.go").touch()
        assert runs[1].communicate(timeout=60)[0] == SKY_AND_LAND_SUMMARY and results(name) == results("clean")

#!/usr/bin/env python3
"""Whole seasons on real pipes, and the mistakes that stop one from starting."""
import shutil
import sys
from pathlib import Path

from common import check_water, living_models, run
from descriptions import EXAMPLES, describe

describe("plain name")
summary = run("plain name").stdout
rain = check_water("plain name")
assert f"Finished at 122d.\natmosphere.rain: {rain} sent, {rain} received\n" in summary
assert not Path("plain name/troubles.log").exists()

# About 180,000 steps, of which none divides another or the window.
describe("fine", atmosphere={"step": "61s"}, river={"step": "47m"}, ocean={"step": "7h"})
run("fine")
check_water("fine")

bucket = {"command": [sys.executable, str(EXAMPLES / "bucket.py")]}
for length in "15d", "30d":
    describe("own", length=length, river=bucket)
    run("own")
check_water("own")

# A file that was added to a checkpoint was never checked, so that checkpoint isn't restored.
Path("own/checkpoints/30d/models/river/extra").touch()
describe("own", length="40d", river=bucket)
log = run("own").stderr
assert "set aside the checkpoint at 30d" in log and "starts from 20d" in log, log
check_water("own")

describe("own", window="2d")
assert "are for other models" in run("own", 2).stderr

describe("missing", ocean={"command": ["./no-ocean"]})
assert "can't start ocean: ./no-ocean: no such file" in run("missing", 2).stderr

describe("occupied")
Path("occupied").mkdir()
Path("occupied/results.csv").write_text("mine")
assert "has other files in it" in run("occupied", 3).stderr
assert [file.read_text() for file in Path("occupied").iterdir()] == ["mine"]

describe("no logs", length="1d")
run("no logs")
Path("no logs/logs").rename("old logs")
Path("no logs/logs").touch()
describe("no logs", length="2d")
run("no logs", 3)

# Whichever of its names the coupler can't use, that's the folder's failure and not the season's.
for index, place in enumerate(["logs/2-ocean.log", "checkpoints", "results.csv", "journal.json"]):
    name = f"blocked{index}"
    describe(name, length="1d")
    run(name)
    obstacle = Path(name, place)
    make = obstacle.touch if obstacle.is_dir() else obstacle.mkdir
    if obstacle.exists():
        obstacle.rename(f"{name}.moved")
    make()
    describe(name, length="2d")
    assert place in run(name, 3).stderr and not living_models(name), place

# A link that stays inside the folder is followed, and one that leaves it isn't.
for place in "checkpoints", "logs", "results.csv", "journal.json", "lock":
    for target, exit_code in (f"linked-{place}/elsewhere", 0), (f"outside-{place}", 3):
        name = f"linked-{place}"
        shutil.rmtree(name, ignore_errors=True)
        describe(name, length="1d")
        run(name)
        Path(name, place).rename(target)
        Path(name, place).symlink_to(Path(target).resolve())
        describe(name, length="2d")
        log = run(name, exit_code).stderr
        assert (f"{place}: access is denied" if exit_code else "starts from 1d") in log, log
        assert Path(name, place).is_symlink()
        check_water(name)

#!/usr/bin/env python3
"""The coupler itself is killed, interrupted, or started twice."""
import random
import signal
import time
from pathlib import Path

from common import PROGRAM, living_models, results, run, started, wait_until
from descriptions import describe
from models import toy

describe("clean")
summary = run("clean").stdout
expected = results("clean")

# The signal comes when two models have saved, and the third is halfway through.
for sign in signal.SIGKILL, signal.SIGINT, signal.SIGTERM:
    name = sign.name
    describe(name, ocean=toy("ocean", "hang-saving", "--at", "13d", timeout="1m"))
    with started(name) as coupler:
        wait_until(lambda: len(list(Path(name).glob("scratch/1/20d/models/*/state.json"))) == 3)
        assert len(living_models(name)) >= 3
        if sign == signal.SIGKILL:
            assert "another run is using" in run(name, 3).stderr
        coupler.send_signal(sign)
        assert coupler.wait(30) == -sign

    wait_until(lambda: not living_models(name))
    assert [folder.name for folder in Path(name, "checkpoints").iterdir()] == ["10d"]
    assert results(name) == expected.split("864000,865500,")[0]
    describe(name)
    assert "attempt 2 starts from 10d, with steps of 25m, 3h, 1d" in run(name).stderr
    assert results(name) == expected

# With a checkpoint each day, most kills land in or near one.
describe("battered", checkpoint_every="1d")
delays = random.Random(1)
for _ in range(40):
    with started("battered") as coupler:
        time.sleep(delays.uniform(0, 0.03))
        coupler.kill()
    assert coupler.wait() in (0, -signal.SIGKILL)
    if Path("battered/results.csv").exists():
        assert expected.startswith(results("battered"))

assert run("battered").stdout == summary
assert results("battered") == expected and not living_models("battered")
assert not Path("battered/set-aside").exists() and not Path("battered/troubles.log").exists()

# A reply that came in time counts, though the coupler was suspended until after its timeout.
slow_start = ["sh", "-c", 'sleep 1; touch waiting; sleep 1; exec "$0" toy atmosphere', PROGRAM]
describe("suspended", atmosphere={"command": slow_start, "timeout": "5s"})
with started("suspended") as coupler:
    wait_until(Path("waiting").exists)
    coupler.send_signal(signal.SIGSTOP)
    time.sleep(5)
    coupler.send_signal(signal.SIGCONT)
    assert coupler.wait(100) == 0 and not Path("suspended/troubles.log").exists()

# A signal isn't kept waiting by a model that lingers at the end of the season.
lingers = ["sh", "-c", '"$0" toy river; touch lingering; sleep 60', PROGRAM]
describe("lingers", length="1d", river={"command": lingers, "timeout": "10m"})
with started("lingers") as coupler:
    wait_until(Path("lingering").exists)
    coupler.terminate()
    assert coupler.wait(15) == -signal.SIGTERM and not living_models("lingers")

#!/usr/bin/env python3
"""A run is asked to stop, just as its checkpoints and results change."""
import random
import shutil
import signal
import time
from pathlib import Path

from common import living_models, results, run, started, wait_until
from descriptions import describe_wordy


def checkpoints(name):
    return sorted(Path(name).glob("checkpoints/*"), key=lambda folder: int(folder.name[:-1]))


def stop_when(name, condition, stop):
    """Returns the run's exit code, once it has checked that the results match the checkpoints."""
    with started(name) as coupler:
        wait_until(condition, patience=60, pause=0, during=coupler)  # The moment may be very brief.
        stop(coupler)
        coupler.wait(60)
    rows = "".join((folder / "rows.csv").read_text() for folder in checkpoints(name))
    found = results(name).removeprefix("start,end,model,direction,field,value\n")
    assert found == rows, f"{name} has {len(found)} bytes of results, and its checkpoints have {len(rows)}"
    assert not living_models(name)
    return coupler.returncode


def stop_as_checkpoint_is_made(name, stop):
    describe_wordy(name, "9d", "5m", "if [ $verb$time = step86400 ]; then sleep 60; fi")
    exit_code = stop_when(name, Path(name, "checkpoints/1d").exists, stop)
    shutil.rmtree(name)
    return exit_code


def stop_as_checkpoints_are_replaced(name, stop):
    """One refused restore goes back to the start, since only the last checkpoint has its models."""
    shutil.copytree("sixty", name)
    refuses = 'if [ $verb = restore ]; then echo "$tag error no"; continue; fi'
    describe_wordy(name, "61d", "1d", f"{refuses}; if [ $verb$time = step86400 ]; then sleep 60; fi")
    exit_code = stop_when(name, Path(name, "set-aside").exists, stop)
    assert [folder.name for folder in checkpoints(name)] == ["1d"] and "\n0,43200," in results(name), name
    shutil.rmtree(name)
    return exit_code


def interrupt_twice(coupler):
    """The pause makes the second Ctrl-C come in the same piece of work, as it may on a slow disk."""
    coupler.send_signal(signal.SIGINT)
    time.sleep(0.002)
    coupler.send_signal(signal.SIGSTOP)
    time.sleep(0.3)
    coupler.send_signal(signal.SIGINT)
    coupler.send_signal(signal.SIGCONT)


describe_wordy("sixty", "60d", "1d")
run("sixty")
for folder in checkpoints("sixty")[:-1]:
    shutil.rmtree(folder / "models")

for scene in stop_as_checkpoint_is_made, stop_as_checkpoints_are_replaced:
    for sign in signal.SIGTERM, signal.SIGINT, signal.SIGHUP:
        assert scene(sign.name, lambda coupler: coupler.send_signal(sign)) == -sign
    assert scene("twice", interrupt_twice) == -signal.SIGINT

# With a checkpoint after each step, a drawn moment is often in one, or in the start of a run.
describe_wordy("drawn", "1d", "1d")
run("drawn")
describe_wordy("drawn", "9999d", "1d")
draws = random.Random(1)
for _ in range(60):
    sign = draws.choice([signal.SIGTERM, signal.SIGINT, signal.SIGHUP])
    moment = time.monotonic() + draws.uniform(0, 0.1)
    assert stop_when("drawn", lambda: time.monotonic() > moment, lambda coupler: coupler.send_signal(sign)) == -sign
assert not Path("drawn/set-aside").exists() and not Path("drawn/troubles.log").exists()

# A signal is heeded at once while a huge save is being hashed.
describe_wordy("huge", "1d", "1d", 'if [ $verb = save ]; then truncate -s 50G "$state"; touch saved; fi')
for sign in signal.SIGTERM, signal.SIGINT:
    Path("saved").unlink(missing_ok=True)
    began = time.monotonic()
    assert stop_when("huge", Path("saved").exists, lambda coupler: (time.sleep(0.5), coupler.send_signal(sign))) == -sign
    assert time.monotonic() - began < 20 and not checkpoints("huge")

# A run that a script has put in the background inherits this.
signal.signal(signal.SIGINT, signal.SIG_IGN)
describe_wordy("deaf", "1d", "1d", "if [ $verb = step ]; then touch stepping; sleep 1; fi")
assert stop_when("deaf", Path("stepping").exists, lambda coupler: coupler.send_signal(signal.SIGINT)) == 0

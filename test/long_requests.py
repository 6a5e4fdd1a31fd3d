#!/usr/bin/env python3
"""Models that die or stop reading, when their next request may be more than a pipe can hold."""
from common import living_models, run
from descriptions import describe_wordy
from models import model, shell

STEP = "land, in the step from 0s to 1d"


def land(action, timeout):
    """It does this in the first attempt, when it has replied to `start`."""
    return model("land", shell(f'if [ $tag = 1.2 ]; then echo "$tag ok"; {action}; fi'), timeout=timeout)


describe_wordy("dead", receivers=[land("kill -9 $$", "1m")], retries=1)
done = run("dead")
assert done.stdout == "Finished at 1d.\n" and f"{STEP}: it was killed by signal 9" in done.stderr, done

describe_wordy("stuck", receivers=[land("sleep 60", "1s")], retries=1)
done = run("stuck")
assert done.stdout == "Finished at 1d.\n" and f"{STEP}: it didn't reply within 1s" in done.stderr, done
assert not living_models("stuck")

# However a model ends, it's reported at once, and in the same way at any length of request.
for index, (action, cause) in enumerate([
    ("kill -9 $$", f"{STEP}: it was killed by signal 9.\n"),
    ("sleep 0.5; kill -9 $$", f"{STEP}: it was killed by signal 9.\n"),
    ("head -c 10 > /dev/null; exit 7", f"{STEP}: it exited with code 7.\n"),
    ("exec < /dev/null; sleep 0.5; exit 0", f"{STEP}: it exited with code 0.\n"),
    ("sleep 60 <&0 & exit 7", f"{STEP}: it exited with code 7.\n"),
    ("echo farewell; exit 7", f'{STEP}: it sent "farewell"'),
    ("head -c 10 > /dev/null; echo 1.4 error no room; exit 7", f'{STEP}: it said "no room".\n'),
    ("head -c 10 > /dev/null; echo 1.4 ok; exit 7", "land, saving the checkpoint at 1d: it exited with code 7.\n"),
]):
    for inputs in 1, 64, 65, 66, 1000:
        name = f"ending{index}_{inputs}"
        describe_wordy(name, levels=inputs, receivers=[land(action, "10m")], retries=0)
        report = run(name, 1).stderr
        assert f"The trouble began with {cause}" in report, (name, report[:300])
        assert ("Its memory is limited to 64M" in report) == ("code" in cause or "signal" in cause), name

#!/usr/bin/env python3
"""Models that die or stop reading, when their next request may be more than a pipe can hold."""
from common import SHELL_MODEL, describe, living_models, run


def describe_long(name, inputs, land, timeout="1m", retries=1):
    """The script `land` is given this many levels in each step, of about 1,000 bytes each."""
    def model(name, script, outputs, timeout):
        return dict(name=name, command=["sh", "-c", script], step="1d", memory="64M", timeout=timeout, outputs=outputs)

    fields = [f"heat_{cell:01000}" for cell in range(1, inputs + 1)]
    sky = f"levels=$(printf 'heat_%01000d=1 ' $(seq {inputs}))" + SHELL_MODEL.replace("QUIRKS", "out=$levels")
    levels = [dict(name=field, kind="level", min=0, max=9) for field in fields]
    models = [model("sky", sky, levels, "1m"), model("land", land, [], timeout)]
    exchanges = [{"from": "sky", "field": field, "to": "land"} for field in fields]
    describe(name, length="1d", retries=retries, models=models, exchanges=exchanges)


def once_started(action):
    """A model that does this in the first attempt, when it has replied to `start`."""
    return SHELL_MODEL.replace("QUIRKS", f'if [ $tag = 1.2 ]; then echo "$tag ok"; {action}; fi')


STEP = "land, in the step from 0s to 1d"

describe_long("dead", 100, once_started("kill -9 $$"))
done = run("dead")
assert done.stdout == "Finished at 1d.\n" and f"{STEP}: it was killed by signal 9" in done.stderr, done

describe_long("stuck", 100, once_started("sleep 60"), timeout="1s")
done = run("stuck")
assert done.stdout == "Finished at 1d.\n" and f"{STEP}: it didn't reply within 1s" in done.stderr, done
assert not living_models("stuck")

# However a model ends, it's reported at once, and in the same way at any length of request.
for index, (action, cause) in enumerate([
    ("kill -9 $$", f"{STEP}: it was killed by signal 9.\n"),
    ("sleep 0.5; kill -9 $$", f"{STEP}: it was killed by signal 9.\n"),
    ("head -c 10 > /dev/null; exit 7", f"{STEP}: it exited with code 7.\n"),
    ("exec < /dev/null; sleep 0.5; exit 0", f"{STEP}: it exited with code 0.\n"),
    ("sleep 60 <&0 & exit 7", f"{STEP}: it exited with code 7.\n"),
    ("echo farewell; exit 7", f'{STEP}: it sent "farewell"'),
    ("head -c 10 > /dev/null; echo 1.4 error no room; exit 7", f'{STEP}: it said "no room".\n'),
    ("head -c 10 > /dev/null; echo 1.4 ok; exit 7", "land, saving the checkpoint at 1d: it exited with code 7.\n"),
]):
    for inputs in 1, 64, 65, 66, 1000:
        name = f"ending{index}_{inputs}"
        describe_long(name, inputs, once_started(action), timeout="10m", retries=0)
        report = run(name, 1).stderr
        assert f"The trouble began with {cause}" in report, (name, report[:300])
        assert ("Its memory is limited to 64M" in report) == ("code" in cause or "signal" in cause), name

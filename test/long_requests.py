#!/usr/bin/env python3
"""Models that die or stop reading, when their next request may be more than a pipe can hold."""
from common import SHELL_MODEL, describe, living_models, run


def describe_long(name, inputs, land, timeout="1m", retries=1):
    """The script `land` is given this many levels in each step, of about 1,000 bytes each."""
    def model(name, script, outputs, timeout):
        return dict(name=name, command=["sh", "-c", script], step="1d", memory="64M", timeout=timeout, outputs=outputs)

    fields = [f"heat_{cell:01000}" for cell in range(1, inputs + 1)]
    sky = f"levels=$(printf 'heat_%01000d=1 ' $(seq {inputs}))" + SHELL_MODEL.replace("QUIRKS", "out=$levels")
    levels = [dict(name=field, kind="level", min=0, max=9) for field in fields]
    models = [model("sky", sky, levels, "1m"), model("land", land, [], timeout)]
    exchanges = [{"from": "sky", "field": field, "to": "land"} for field in fields]
    describe(name, length="1d", retries=retries, models=models, exchanges=exchanges)


def once_started(action):
    """A model that does this in the first attempt, when it has replied to `start`."""
    return SHELL_MODEL.replace("QUIRKS", f'if [ $tag = 1.2 ]; then echo "$tag ok"; {action}; fi')


STEP = "land, in the step from 0s to 1d"

describe_long("dead", 100, once_started("kill -9 $$"))
done = run("dead")
assert done.stdout == "Finished at 1d.\n" and f"{STEP}: it was killed by signal 9" in done.stderr, done

describe_long("stuck", 100, once_started("sleep 60"), timeout="1s")
done = run("stuck")
assert done.stdout == "Finished at 1d.\n" and f"{STEP}: it didn't reply within 1s" in done.stderr, done
assert not living_models("stuck")

"""The seasons that more than one script runs. Each is written as NAME.json."""
import json
from pathlib import Path

from models import model, shell

EXAMPLES = Path(__file__).resolve().parent.parent / "examples"


def describe(name, **changes):
    """The example. A change is to a setting, or to a model's settings."""
    season = json.loads((EXAMPLES / "monsoon.json").read_text())
    for each in season["models"]:
        each.update(changes.pop(each["name"], {}))
    season.update(changes)
    Path(f"{name}.json").write_text(json.dumps(season))


def all_outputs(sender, receiver, **share):
    """The exchanges that give one model all of another's outputs."""
    return [{"from": sender["name"], "field": each["name"], "to": receiver["name"], **share} for each in sender["outputs"]]


def describe_counting(name, window, step, min_step, quirks="", **changes):
    """A river sends the sea 1 for each step, and the time at which it began."""
    counts = 'if [ $verb = step ]; then out="steps=1 starts=$time"; fi\n'
    kinds = dict(steps="water", starts="water")
    river = model("river", shell(counts + quirks), kinds, 1e12, step=step, min_step=min_step)
    sea = model("sea", shell(), step=window)
    times = dict(length=window, window=window, checkpoint_every=window)
    describe(name, models=[river, sea], exchanges=all_outputs(river, sea), **{**times, **changes})


def counting_summary(end, steps, starts):
    """What a run of such a season prints."""
    return (
        f"Finished at {end}.\nriver.steps: {steps} sent, {steps} received\n"
        f"river.starts: {starts} sent, {starts} received\n"
    )


def describe_basin(name, length, models, *exchanges):
    """An exchange is written as "sky rain land", or with a share as "sky rain land 3"."""
    words = [[int(word) if word.isdigit() else word for word in each.split()] for each in exchanges]
    routes = [dict(zip(["from", "field", "to", "share"], each)) for each in words]
    describe(name, length=length, checkpoint_every="1d", retries=2, models=models, exchanges=routes)


def describe_sky_and_land(name, quirks=""):
    """The sky sends the land 100 an hour for three days, and runs `quirks` before each reply."""
    rains = "if [ $verb = step ]; then out=rain=$((last / 36)); fi\n"
    sky = model("sky", shell(rains + quirks), {"rain": "water"}, min_step="1h")
    describe_basin(name, "3d", [sky, model("land", shell(), min_step="1h")], "sky rain land")


SKY_AND_LAND_SUMMARY = "Finished at 3d.\nsky.rain: 7200 sent, 7200 received\n"


def describe_wordy(name, length="1d", step="1d", quirks="", levels=100, receivers=(), **changes):
    """A sky has this many levels, of about 1,000 bytes each, and gives them to any receivers."""
    program = shell(f"out=$levels; {quirks}", f"levels=$(printf 'heat_%01000d=1 ' $(seq {levels}))")
    kinds = {f"heat_{cell:01000}": "level" for cell in range(1, levels + 1)}
    sky = model("sky", program, kinds, 9, step=step, timeout="1m")
    exchanges = [exchange for each in receivers for exchange in all_outputs(sky, each)]
    describe(name, length=length, checkpoint_every="1d", models=[sky, *receivers], exchanges=exchanges, **changes)

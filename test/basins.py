"""Seasons of shell models that hold water."""
from common import SHELL_MODEL, describe

# A model that saves its stores. STEP works out the next ones, and puts its flows in $out.
SCRIPT = """
OPENING
while read tag verb time last inputs; do
  out= state="$MONSOON_FOLDER/$last/state"
  if [ $verb = save ]; then echo "STORES" > "$state"; fi
  if [ $verb = restore ]; then . "$state"; fi
  if [ $verb = step ]; then eval "$inputs"; STEP; fi
  echo "$tag ok $out STORES"
done < "$MONSOON_REQUESTS" > "$MONSOON_REPLIES"
"""


def model(name, work=":", stores={}, flows={}, step="1d", most=1_000_000, **settings):
    """`stores` has each store's opening amount, and `flows` has each other output's kind."""
    script = SCRIPT.replace("OPENING", " ".join(f"{store}={held}" for store, held in stores.items()))
    script = script.replace("STORES", " ".join(f"{store}=${store}" for store in stores))
    kinds = {**dict.fromkeys(stores, "store"), **flows}
    outputs = [dict(name=field, kind=kind, min=0, max=most) for field, kind in kinds.items()]
    limits = dict(step=step, min_step="1h", memory="64M", timeout="5s")
    command = ["sh", "-c", script.replace("STEP", work)]
    return dict(name=name, command=command, outputs=outputs, **limits, **settings)


def sky(step="1d"):
    return model("sky", "out=rain=100", flows={"rain": "water"}, step=step)


def describe_basin(name, length, models, *exchanges):
    """An exchange is written as "sky rain land", or with a share as "sky rain land 3"."""
    words = [[int(word) if word.isdigit() else word for word in each.split()] for each in exchanges]
    routes = [dict(zip(["from", "field", "to", "share"], each)) for each in words]
    describe(name, length=length, checkpoint_every="1d", retries=2, models=models, exchanges=routes)


def describe_sky_and_land(name, quirks="", length="3d"):
    """The sky sends the land 100 an hour, and runs `quirks` before each reply."""
    rains = "if [ $verb = step ]; then out=rain=$((last / 36)); fi\n"
    models = [sky(), model("land")]
    for each, lines in zip(models, [rains + quirks, ""]):
        each["command"] = ["sh", "-c", SHELL_MODEL.replace("QUIRKS", lines)]
    describe_basin(name, length, models, "sky rain land")

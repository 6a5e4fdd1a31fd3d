"""The models that the scripts put in their seasons, and the programs behind them."""
import sys

SHELL_PROGRAM = """
{first}
while read tag verb time last inputs; do
  attempt=${{tag%.*}} out= state="$MONSOON_FOLDER/$last/state"
  if [ $verb = save ]; then echo sound > "$state"; fi
  {quirks}
  echo "$tag ok $out"
done < "$MONSOON_REQUESTS" > "$MONSOON_REPLIES"
"""

# For what a shell can't do, such as reading a grid's inputs quickly. It opens the pipes in the other order.
PYTHON_PROGRAM = """
import os
{first}
with open(os.environ["MONSOON_REPLIES"], "w", buffering=1) as replies:
    for line in open(os.environ["MONSOON_REQUESTS"]):
        tag, verb, *words = line.split(maxsplit=3)
        reply = tag + " ok"
        if verb == "save":
            open(os.path.join(os.environ["MONSOON_FOLDER"], words[1].strip(), "state"), "w").close()
        {quirks}
        replies.write(reply + "\\n")
{last}
"""


def shell(quirks="", first=""):
    """The command of a model that only saves a file. It runs `quirks` before each reply, whose values are in $out."""
    return ["sh", "-c", SHELL_PROGRAM.format(first=first, quirks=quirks)]


def python(quirks="", first="", last=""):
    """The same in Python, where `quirks` is one line that may change `reply`."""
    return [sys.executable, "-S", "-c", PYTHON_PROGRAM.format(first=first, quirks=quirks, last=last)]


def model(name, command, kinds={}, most=1_000_000, **settings):
    """`kinds` has each output's kind, and each ranges from 0 to `most`."""
    outputs = [dict(name=field, kind=kind, min=0, max=most) for field, kind in kinds.items()]
    usual = dict(step="1d", memory="64M", timeout="5s")
    return dict(name=name, command=command, outputs=outputs, **{**usual, **settings})


def basin(name, work=":", stores={}, flows={}, **settings):
    """A shell model that saves its stores. In a step, `work` works out the next ones, and puts its flows in $out.

    `stores` has each store's opening amount, and `flows` has each other output's kind.
    """
    opening = " ".join(f"{store}={amount}" for store, amount in stores.items())
    held = " ".join(f"{store}=${store}" for store in stores)
    quirks = f"""
      if [ $verb = save ]; then echo "{held}" > "$state"; fi
      if [ $verb = restore ]; then . "$state"; fi
      if [ $verb = step ]; then eval "$inputs"; {work}; fi
      out="$out {held}"
    """
    kinds = {**dict.fromkeys(stores, "store"), **flows}
    return model(name, shell(quirks, opening), kinds, min_step="1h", **settings)


def sky(step="1d"):
    """It sends 100 in each step."""
    return basin("sky", "out=rain=100", flows={"rain": "water"}, step=step)


def toy(name, fault, *options, **settings):
    """The changes that make one of the example's models misbehave."""
    return {"command": ["{monsoon}", "toy", name, "--fault", fault, *options], **settings}

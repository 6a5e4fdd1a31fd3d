#!/usr/bin/env python3
"""A model of your own, in a few lines: a river that lets go of half a percent of its water an hour."""
import os
from pathlib import Path

top = Path(os.environ["MONSOON_FOLDER"])
storage = 0

with open(os.environ["MONSOON_REQUESTS"]) as requests, open(os.environ["MONSOON_REPLIES"], "w") as replies:
    for line in requests:
        tag, verb, *words = line.split()
        water = ""
        if verb == "restore":
            storage = int((top / words[1] / "storage").read_text())
        elif verb == "save":
            (top / words[1] / "storage").write_text(str(storage))
        elif verb == "step":
            inputs = dict(word.split("=") for word in words[2:])
            storage += int(inputs["rain"])
            runoff = int(storage * (1 - 0.995 ** (int(words[1]) / 3600)))
            storage -= runoff
            water = f"runoff={runoff}"
        print(tag, "ok", f"storage={storage}", water, file=replies, flush=True)

#!/usr/bin/env python3
"""A row costs about the same, however many outputs and exchanges a season has."""
import resource
import shutil
import sys

from common import describe, results, run

# A model that does no work. Its arguments are the kind and the number of its outputs.
MODEL = """
import os, sys
kind, count = sys.argv[1], int(sys.argv[2])
values = "".join(f" cell_{index:05}=7" for index in range(count))
with open(os.environ["MONSOON_REPLIES"], "w", buffering=1) as replies:
    for line in open(os.environ["MONSOON_REQUESTS"]):
        tag, verb, *words = line.split(maxsplit=3)
        if verb == "save":
            open(f"{os.environ['MONSOON_FOLDER']}/{words[1].strip()}/state", "w").close()
        replies.write(f"{tag} ok{values if verb == 'step' or kind != 'water' else ''}\\n")
"""


def model(name, step, cells=0, kind="water"):
    outputs = [dict(name=f"cell_{index:05}", kind=kind, min=0, max=1e9) for index in range(cells)]
    command = [sys.executable, "-S", "-c", MODEL, kind, str(cells)]
    return dict(name=name, command=command, step=step, memory="1G", timeout="1m", outputs=outputs)


def exchanges(sender, receiver, **share):
    return [{"from": sender["name"], "field": each["name"], "to": receiver, **share} for each in sender["outputs"]]


def cost(days, models, routes):
    """The processor time for each row, in microseconds, with the models' own."""
    shutil.rmtree("grid", ignore_errors=True)
    describe("grid", length=f"{days}d", checkpoint_every=f"{days}d", models=models, exchanges=routes)
    before = sum(resource.getrusage(resource.RUSAGE_CHILDREN)[:2])
    run("grid")
    spent = sum(resource.getrusage(resource.RUSAGE_CHILDREN)[:2]) - before
    return spent * 1e6 / results("grid").count("\n")


def compare(what, few, many):
    """A busy machine can spoil one try."""
    tries = []
    while not any(large < 2 * small for small, large in tries):
        assert len(tries) < 3, f"{what}: microseconds a row, with few and with many: {tries}"
        tries.append((few(), many()))
    print(what, tries)


def rain(cells):
    sky = model("sky", "25m", cells)
    return cost(7500 // cells, [sky, model("land", "3h")], exchanges(sky, "land"))


compare("a 50 by 50 grid", lambda: rain(25), lambda: rain(2500))

#!/usr/bin/env python3
"""A row costs about the same, however many outputs and exchanges a season has."""
import resource
import shutil
import sys

from common import describe, results, run

# A model that does no work. Its arguments are the kind and the number of its outputs.
MODEL = """
import os, sys
kind, count = sys.argv[1], int(sys.argv[2])
values = "".join(f" cell_{index:05}=7" for index in range(count))
with open(os.environ["MONSOON_REPLIES"], "w", buffering=1) as replies:
    for line in open(os.environ["MONSOON_REQUESTS"]):
        tag, verb, *words = line.split(maxsplit=3)
        if verb == "save":
            open(f"{os.environ['MONSOON_FOLDER']}/{words[1].strip()}/state", "w").close()
        replies.write(f"{tag} ok{values if verb == 'step' or kind != 'water' else ''}\\n")
"""


def model(name, step, cells=0, kind="water"):
    outputs = [dict(name=f"cell_{index:05}", kind=kind, min=0, max=1e9) for index in range(cells)]
    command = [sys.executable, "-S", "-c", MODEL, kind, str(cells)]
    return dict(name=name, command=command, step=step, memory="1G", timeout="1m", outputs=outputs)


def exchanges(sender, receiver, **share):
    return [{"from": sender["name"], "field": each["name"], "to": receiver, **share} for each in sender["outputs"]]


def cost(days, models, routes):
    shutil.rmtree("grid", ignore_errors=True)
    describe("grid", length=f"{days}d", checkpoint_every=f"{days}d", models=models, exchanges=routes)
    return cost_of_run()


def cost_of_run():
    """The processor time for each row, in microseconds, with the models' own."""
    before = sum(resource.getrusage(resource.RUSAGE_CHILDREN)[:2])
    run("grid")
    spent = sum(resource.getrusage(resource.RUSAGE_CHILDREN)[:2]) - before
    return spent * 1e6 / results("grid").count("\n")


def compare(what, few, many):
    """A busy machine can spoil one try."""
    tries = []
    while not any(large < 2 * small for small, large in tries):
        assert len(tries) < 3, f"{what}: microseconds a row, with few and with many: {tries}"
        tries.append((few(), many()))


def rain(cells):
    sky = model("sky", "25m", cells)
    return cost(7500 // cells, [sky, model("land", "3h")], exchanges(sky, "land"))


compare("a 50 by 50 grid", lambda: rain(25), lambda: rain(2500))


def short_season(cells, kind, shares):
    """So few steps that reading the season, starting it and summing it up would all show."""
    sky = model("sky", "6h", cells, kind)
    lands = [model(f"land{index}", "1d") for index in range(len(shares))]
    routes = [route for land, share in zip(lands, shares) for route in exchanges(sky, land["name"], **share)]
    return cost(4, [*lands, sky], routes)


for kind, shares in ("water", [{}]), ("water", [dict(share=3), dict(share=1)]), ("level", [{}]), ("store", [{}]):
    compare(f"{kind} for {shares}", lambda: short_season(2000, kind, shares), lambda: short_season(20_000, kind, shares))


def resumed(cells):
    """A finished season's checkpoint is read and checked, and no row is made."""
    short_season(cells, "water", [{}])
    return cost_of_run()


compare("going on", lambda: resumed(2000), lambda: resumed(20_000))


def bystander(cells):
    """The gauge has one output, and nearly all the steps."""
    sky, gauge = model("sky", "1d", cells), model("gauge", "2s", 1)
    routes = exchanges(sky, "land") + exchanges(gauge, "sky")
    return cost(1, [sky, gauge, model("land", "1d")], routes)


compare("beside a grid", lambda: bystander(1), lambda: bystander(5000))

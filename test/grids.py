#!/usr/bin/env python3
"""A row costs about the same, however many outputs and exchanges a season has."""
import resource
import shutil

from common import results, run
from descriptions import all_outputs, describe
from models import model, python


def grid(name, step, cells=0, kind="water"):
    """A model that does no work."""
    values = f'values = "".join(f" cell_{{index:05}}=7" for index in range({cells}))'
    answer = "if verb == 'step': reply += values" if kind == "water" else "reply += values"
    kinds = {f"cell_{index:05}": kind for index in range(cells)}
    return model(name, python(answer, values), kinds, 1e9, step=step, memory="1G", timeout="1m")


def cost(days, models, routes):
    shutil.rmtree("grid", ignore_errors=True)
    describe("grid", length=f"{days}d", checkpoint_every=f"{days}d", models=models, exchanges=routes)
    return cost_of_run()


def cost_of_run():
    """The processor time for each row, in microseconds, with the models' own."""
    before = sum(resource.getrusage(resource.RUSAGE_CHILDREN)[:2])
    run("grid")
    spent = sum(resource.getrusage(resource.RUSAGE_CHILDREN)[:2]) - before
    return spent * 1e6 / results("grid").count("\n")


def compare(what, few, many):
    """A busy machine can spoil one try."""
    tries = []
    while not any(large < 2 * small for small, large in tries):
        assert len(tries) < 3, f"{what}: microseconds a row, with few and with many: {tries}"
        tries.append((few(), many()))


def rain(cells):
    sky, land = grid("sky", "25m", cells), grid("land", "3h")
    return cost(7500 // cells, [sky, land], all_outputs(sky, land))


compare("a 50 by 50 grid", lambda: rain(25), lambda: rain(2500))


def short_season(cells, kind, shares):
    """So few steps that reading the season, starting it and summing it up would all show."""
    sky = grid("sky", "6h", cells, kind)
    lands = [grid(f"land{index}", "1d") for index in range(len(shares))]
    routes = [route for land, share in zip(lands, shares) for route in all_outputs(sky, land, **share)]
    return cost(4, [*lands, sky], routes)


for kind, shares in ("water", [{}]), ("water", [dict(share=3), dict(share=1)]), ("level", [{}]), ("store", [{}]):
    compare(f"{kind} for {shares}", lambda: short_season(2000, kind, shares), lambda: short_season(20_000, kind, shares))


def resumed(cells):
    """A finished season's checkpoint is read and checked, and no row is made."""
    short_season(cells, "water", [{}])
    return cost_of_run()


compare("going on", lambda: resumed(2000), lambda: resumed(20_000))


def bystander(cells):
    """The gauge has one output, and nearly all the steps."""
    sky, gauge, land = grid("sky", "1d", cells), grid("gauge", "2s", 1), grid("land", "1d")
    return cost(1, [sky, gauge, land], all_outputs(sky, land) + all_outputs(gauge, sky))


compare("beside a grid", lambda: bystander(1), lambda: bystander(5000))

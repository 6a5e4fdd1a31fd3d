#!/usr/bin/env python3
"""The water budgets of real models."""
from pathlib import Path

from common import check_refused, check_water, results, run
from descriptions import describe, describe_basin
from models import basin, sky, toy

# Every kind of output. The sea is told the soil's value, which isn't water.
sea = basin("sea", "volume=$((volume + runoff))", {"volume": 1000})
land = basin(
    "land",
    "snow=$((snow + 7 - 10)) soil=$((soil + rain + 10 - 30 - 120))"
    "; out='snowfall=7 evaporation=30 runoff=120'",
    {"soil": 500, "snow": 90},
    {"snowfall": "gain", "evaporation": "loss", "runoff": "water"},
    step="12h",
)
describe_basin("kinds", "3d", [sky("6h"), sea, land], "sky rain land", "land runoff sea", "land soil sea")
assert run("kinds").stdout == run("kinds").stdout == """\
Finished at 3d.
sky.rain: 1200 sent, 1200 received
land.runoff: 720 sent, 480 received, 240 still on its way
sea budget: 1000 at the start, 480 received, 0 gained, 0 sent, 0 lost, 1480 at the end, 0 unexplained
land budget: 590 at the start, 1200 received, 42 gained, 720 sent, 180 lost, 932 at the end, 0 unexplained
"""
for row in "soil,560", "snow,87", "snowfall,7", "evaporation,30":
    assert f"\n0,43200,land,out,{row}\n" in results("kinds"), row
assert "\n86400,172800,sea,in,soil,620\n" in results("kinds")


def describe_seepage(length, tolerance):
    """From the second day on, the river loses 1 in each step and doesn't say so."""
    work = "storage=$((storage + rain - 60 - (time >= 86400))); out=runoff=60"
    river = basin("river", work, {"storage": 50}, {"runoff": "water"}, tolerance=tolerance)
    models = [sky(), river, basin("sea")]
    describe_basin("seeps", length, models, "sky rain river", "river runoff sea")


describe_seepage("4d", 3)
summary = run("seeps").stdout
assert summary == """\
Finished at 4d.
sky.rain: 400 sent, 400 received
river.runoff: 240 sent, 240 received
river budget: 50 at the start, 400 received, 0 gained, 240 sent, 0 lost, 207 at the end, -3 unexplained
"""

# A tolerance applies to the steps from then on, so a lower one takes nothing away.
so_far = results("seeps")
describe_seepage("4d", 0)
assert run("seeps").stdout == summary
for tolerance in 3, 0:
    describe_seepage("6d", tolerance)
    done = run("seeps", 1)
    assert f"from 4d to 5d: its water budget was off by -4, and its tolerance is {tolerance}." in done.stderr
    assert "Its budget last balanced at 1d." in done.stderr and done.stdout == ""
    assert results("seeps") == so_far and not Path("seeps/set-aside").exists()

describe_seepage("6d", 5)
assert run("seeps").stdout == """\
Finished at 6d.
sky.rain: 600 sent, 600 received
river.runoff: 360 sent, 360 received
river budget: 50 at the start, 600 received, 0 gained, 360 sent, 0 lost, 285 at the end, -5 unexplained
"""


def describe_huge(name, above):
    """One unit comes from nowhere as the second day begins, if that step is longer than `above`."""
    work = f"deep=$((deep + rain + 1 + (time == 86400 && last > {above}))) ice=$((ice - 1))"
    sea = basin("sea", work, {"deep": 6 * 10**18 + 1, "ice": 5 * 10**18 + 3}, most=9e18)
    describe_basin(name, "3d", [sky(), sea], "sky rain sea")


describe_huge("recovers", 43200)
assert run("recovers").stdout == """\
Finished at 3d.
sky.rain: 400 sent, 400 received
sea budget: 11000000000000000004 at the start, 400 received, 0 gained, 0 sent, 0 lost, \
11000000000000000404 at the end, 0 unexplained
"""
describe_huge("hopeless", 0)
done = run("hopeless", 1)
assert "its water budget was off by 1, and its tolerance is 0" in done.stderr and done.stdout == ""

marsh = basin("marsh", stores={"soil": 0}, flows={"evaporation": "loss"})
describe_basin("refused", "3d", [basin("sky"), marsh], "marsh evaporation sky")
check_refused("refused", "marsh")

# The second retry gets past the toy's leak.
describe("toys", length="30d", river=toy("river", "leak", "--at", "23d", "--above", "1h"))
assert run("toys").stdout == """\
Finished at 30d.
atmosphere.rain: 137159081443 sent, 137159081443 received
river.runoff: 105216825811 sent, 105216825811 received
river budget: 0 at the start, 137159081443 received, 0 gained, 105216825811 sent, 0 lost, \
31942255632 at the end, 0 unexplained
ocean budget: 0 at the start, 105216825811 received, 0 gained, 0 sent, 0 lost, \
105216825811 at the end, 0 unexplained
"""
check_water("toys")

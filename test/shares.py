#!/usr/bin/env python3
"""Real models that share an output of water."""
import json

from common import check_refused, results, run
from descriptions import EXAMPLES, describe, describe_basin
from models import basin, model, sky

land = basin("land", "soil=$((soil + rain))", {"soil": 50}, step="12h")
sea = basin("sea", "volume=$((volume + rain))", {"volume": 1000})


def budget(name, opening, received):
    flows = f"{received} received, 0 gained, 0 sent, 0 lost"
    return f"{name} budget: {opening} at the start, {flows}, {opening + received} at the end, 0 unexplained\n"


describe_basin("both", "2d", [sky("6h"), land, sea], "sky rain sea 1", "sky rain land 3")
assert run("both").stdout == """\
Finished at 2d.
sky.rain to land: 600 sent, 600 received
sky.rain to sea: 200 sent, 200 received
""" + budget("land", 50, 600) + budget("sea", 1000, 200)
for row in "0,21600,sky,out,rain,100", "0,43200,land,in,rain,150", "0,86400,sea,in,rain,100":
    assert f"\n{row}\n" in results("both"), row

# The sea has had its turn, so its part is a window late.
sea_first = [sea, sky("6h"), land]
describe_basin("late", "2d", sea_first, "sky rain land 3", "sky rain sea 1")
assert run("late").stdout == """\
Finished at 2d.
sky.rain to sea: 200 sent, 100 received, 100 still on its way
sky.rain to land: 600 sent, 600 received
""" + budget("sea", 1000, 100) + budget("land", 50, 600)
describe_basin("late", "3d", sea_first, "sky rain land 3", "sky rain sea 1")
assert run("late").stdout == """\
Finished at 3d.
sky.rain to sea: 300 sent, 200 received, 100 still on its way
sky.rain to land: 900 sent, 900 received
""" + budget("sea", 1000, 200) + budget("land", 50, 900)
for to_land, to_sea in (1, 1), (1, 3), (6, 2):
    describe_basin("late", "4d", sea_first, f"sky rain land {to_land}", f"sky rain sea {to_sea}")
    done = run("late", 2)
    assert done.stdout == "" and "exchanges" in done.stderr, done

# The west dies in a whole day's step on the second day, and the canal has no budget.
release = "runoff=$((last / 360)) storage=$((storage - runoff)); out=runoff=$runoff"
keep = "held=$((held + runoff))"
delta = [
    basin("river", release, {"storage": 5000}, {"runoff": "water"}, step="12h"),
    basin("east", keep, {"held": 0}, step="8h"),
    basin("west", f"if [ $time = 86400 ] && [ $last = 86400 ]; then exit 1; fi; {keep}", {"held": 0}),
    basin("canal", step="6h"),
]
describe_basin("delta", "3d", delta, "river runoff west 30", "river runoff canal 20", "river runoff east 50")
done = run("delta")
assert "attempt 1 failed" in done.stderr and done.stdout == """\
Finished at 3d.
river.runoff to east: 360 sent, 360 received
river.runoff to west: 216 sent, 216 received
river.runoff to canal: 144 sent, 144 received
river budget: 5000 at the start, 0 received, 0 gained, 720 sent, 0 lost, 4280 at the end, 0 unexplained
""" + budget("east", 0, 360) + budget("west", 0, 216)

describe_basin("alone", "2d", [sky("6h"), land], "sky rain land 7")
assert run("alone").stdout == "Finished at 2d.\nsky.rain: 800 sent, 800 received\n" + budget("land", 50, 800)

for output, *exchanges in [
    ("sky.rain", "sky rain land 3", "sky rain sea"),
    ("land.soil", "sky rain land 3", "sky rain sea 1", "land soil sea 1"),
    ("share", "sky rain land 0", "sky rain sea 1"),
    ("share", "sky rain land 1000001"),
]:
    describe_basin("refused", "2d", [sky("6h"), land, sea], *exchanges)
    check_refused("refused", output)

# One unit a day, in a run for each day. The exchanges swap places each time.
drizzle = basin("sky", "out=rain=1", flows={"rain": "water"})
exchanges = ["sky rain land 3", "sky rain sea 1"]
for days in range(1, 9):
    exchanges.reverse()
    describe_basin("drizzle", f"{days}d", [drizzle, land, sea], *exchanges)
    summary = run("drizzle").stdout
assert summary.endswith(budget("land", 50, 6) + budget("sea", 1000, 2)), summary

# The largest amount in each step, and the largest share.
most = 2**63 - 1
deluge = basin("sky", f"out=rain={most}", flows={"rain": "water"}, step="1h", most=1e19)
describe_basin("deluge", "30d", [deluge, basin("land"), basin("sea")], "sky rain land 1000000", "sky rain sea 1")
to_sea = (most * 720 + 500_000) // 1_000_001
to_land = most * 720 - to_sea
assert run("deluge").stdout == f"""\
Finished at 30d.
sky.rain to land: {to_land} sent, {to_land} received
sky.rain to sea: {to_sea} sent, {to_sea} received
"""

# The toy ocean keeps its part of the rain.
river = model("river", ["{monsoon}", "toy", "river"], dict(runoff="water", storage="store"), min_step="1h")
ocean = model("ocean", ["{monsoon}", "toy", "ocean"], dict(sea_temperature="level", fresh_water="store"), min_step="1h")
steady = basin("sky", "out=rain=$((last / 36))", flows={"rain": "water"}, step="6h")
describe_basin("toys", "2d", [steady, river, ocean], "sky rain river 3", "sky rain ocean 1", "river runoff ocean")
assert run("toys").stdout == """\
Finished at 2d.
sky.rain to river: 3600 sent, 3600 received
sky.rain to ocean: 1200 sent, 1200 received
river.runoff: 786 sent, 786 received
river budget: 0 at the start, 3600 received, 0 gained, 786 sent, 0 lost, 2814 at the end, 0 unexplained
""" + budget("ocean", 0, 1986)

exchanges = json.loads((EXAMPLES / "monsoon.json").read_text())["exchanges"]
rain = exchanges.pop(0)
describe("example", exchanges=[{**rain, "share": 3}, {**rain, "to": "ocean", "share": 1}, *exchanges])
done = run("example")
assert done.stdout.count(" 0 unexplained\n") == 2 and "failed" not in done.stderr, done

#!/usr/bin/env python3
"""The steps that real models are given, and the seasons that can have none."""
from pathlib import Path

from common import check_refused, check_water, run
from descriptions import counting_summary, describe, describe_counting
from models import toy

PICKY = "if [ $verb = step ] && { [ $last -gt 40 ] || [ $last -lt 30 ]; }; then exit 1; fi"
for name, window, step, min_step, quirks, expected in [
    ("even", "103s", "34s", "10s", "", counting_summary("1m43s", 4, 156)),
    ("cut short", "100s", "30s", "10s", "", counting_summary("1m40s", 4, 180)),
    ("fewer", "100s", "50s", "30s", PICKY, counting_summary("1m40s", 3, 101)),
]:
    describe_counting(name, window, step, min_step, quirks)
    assert run(name).stdout == expected, name

describe_counting("indivisible", "1d", "25m", "25m")
check_refused("indivisible", "river", "min_step of 25m")

# The third retry gets past the ocean's fault. By then the river's step is 187s, which leaves 6s of
# a day.
ocean = toy("ocean", "nan", "--at", "23d", "--above", "3h")
describe("late", length="30d", river={"step": "25m", "min_step": "1m"}, ocean=ocean)
assert "attempt 4 starts from 20d, with steps of 3m7s, 3m7s, 3h" in run("late").stderr
check_water("late")
rows = [row.split(",") for row in Path("late/results.csv").read_text().splitlines()]
lengths = {int(end) - int(start) for start, end, model, *_ in rows if model == "river"}
assert lengths == {1500, 900, 187, 186}, lengths

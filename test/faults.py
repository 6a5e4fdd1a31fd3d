#!/usr/bin/env python3
"""Real processes that misbehave in each way."""
from pathlib import Path

from common import PROGRAM, check_water, living_models, results, run
from descriptions import describe
from models import toy

# A fault in day 13 that half steps get past. However it's met, the results must be the same.
CAUSES = {
    "nan": "runoff was NaN, and must be a whole number from 0 to 3000000000",
    "spike": "runoff was 900000000000000000",
    "leak": "its water budget was off by -",
    "garble": 'it sent "forrtl: severe (174)"',
    "crash": "it exited with code 1",
    "hog": "it exited with code 102",
    "hang": "it didn't reply within 3s",
    "late": "it didn't reply within 3s",
    "crash-saving": "saving the checkpoint at 20d: it exited with code 1",
    "hang-saving": "saving the checkpoint at 20d: it didn't reply within 3s",
    "nan-saving": "saving the checkpoint at 20d: storage was NaN",
}
for fault, cause in CAUSES.items():
    river = toy("river", fault, "--at", "13d", "--above", "2h", timeout="3s")
    describe(fault, length="30d", river=river)
    log = run(fault).stderr
    assert cause in log and "attempt 2 starts from 10d, with steps of 12m30s, 1h30m, 12h" in log, log
    assert results(fault) == results("nan") and not living_models(fault), fault
check_water("nan")
assert "ran out of memory" in Path("hog/logs/1-river.log").read_text()

describe("clean", length="30d")
run("clean")
describe("stale", length="30d", river=toy("river", "stale", "--at", "13d"))
run("stale")
assert results("stale") == results("clean")

# A wrapper leaves helpers that ignore SIGTERM, one of them outside its process group. Each model
# checks that the last attempt's are gone, and then the ocean crashes in every attempt.
WRAPPER = """
for pid in $(cat helpers 2> /dev/null); do [ ! -e /proc/$pid ] || touch survived; done
trap '' TERM
sleep 100 & echo $! > helpers
setsid sleep 100 & echo $! >> helpers
"$0" toy river
"""
describe(
    "hopeless",
    retries=2,
    river={"command": ["sh", "-c", WRAPPER, PROGRAM]},
    ocean=toy("ocean", "crash", "--at", "13d"),
)
report = run("hopeless", 1).stderr
assert Path("hopeless/report.txt").read_text() in report
assert "The trouble began with ocean, in the step from 13d to 14d: it exited with code 1." in report
assert "crashing, as I was asked to" in report and "sound up to 10d" in report
assert not Path("survived").exists() and not living_models("hopeless")
assert results("hopeless") == results("clean").split("864000,865500,")[0]

# Models that never speak the protocol.
for name, script, cause in [
    ("quits", "exit 0", "it exited with code 0"),
    ("segfaults", "kill -SEGV $$", "it was killed by signal 11"),
    ("suspended", "kill -STOP $$", "it didn't reply within 2s"),
    ("endless", 'cat /dev/zero > "$MONSOON_REPLIES"', "a line with no end"),
    ("floods", 'yes 0.3 ok > "$MONSOON_REPLIES"', "it didn't reply within 2s"),
]:
    describe(name, retries=0, ocean={"command": ["sh", "-c", script], "timeout": "2s"})
    report = run(name, 1).stderr
    assert "The trouble began with ocean, as it started" in report and cause in report, report
    assert not living_models(name)

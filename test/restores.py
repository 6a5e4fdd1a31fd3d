#!/usr/bin/env python3
"""Real models that crash as they restore."""
import os

from common import results, run
from descriptions import counting_summary, describe_counting

# The river fails on day 2 until its step is halved.
STORM = "if [ $verb = step ] && [ $time = 172800 ] && [ $last -gt 43200 ]; then exit 1; fi\n"


def try_river(name, quirks, exit_code=0):
    describe_counting(name, "1d", "1d", "1h", STORM + quirks, length="4d")
    return run(name, exit_code)


done = try_river("garbled", """
if [ $verb = save ] && [ $time = 172800 ] && [ $attempt = 1 ]; then echo garbage > "$state"; fi
if [ $verb = restore ] && [ "$(cat "$state")" != sound ]; then exit 1; fi
""")
assert done.stdout == counting_summary("4d", 18, 2937600), done
assert os.listdir("garbled/set-aside") == ["2d.1"]

done = try_river("once", "if [ $verb = restore ] && [ $attempt = 2 ]; then exit 1; fi")
assert done.stdout == counting_summary("4d", 7, 1166400) and not os.path.exists("once/set-aside"), done

done = try_river("always", "if [ $verb = restore ]; then exit 1; fi", 1)
assert done.stdout == "" and "Attempt 4: river, restoring the checkpoint at 1d:" in done.stderr, done
assert sorted(os.listdir("always/checkpoints")) == ["1d", "2d"] and "sound up to 2d" in done.stderr
assert results("always") == results("once").split("172800,194400,")[0]

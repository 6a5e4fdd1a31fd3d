#!/usr/bin/env python3
"""A folder that an earlier build wrote, in old_run/, with a changed level and store in its journal."""
import shutil
from pathlib import Path

from common import run

shutil.copytree(Path(__file__).resolve().parent / "old_run", ".", dirs_exist_ok=True)

# Its journal has used up the retries, so this run only reports those troubles.
done = run("out", 1)
assert done.stdout == "", done
for sentence in [
    "Before that step it had soil=1850 heat=1.5.",
    "Attempt 2: land, restoring the checkpoint at 1d: heat was 2.5, but had been 1.5 at that same time.",
    "Attempt 4: land, restoring the checkpoint at 1d: soil was 1851, but had been 1850 at that same time.",
]:
    assert sentence in done.stderr, done

done = run("out")
assert "attempt 6 starts from 1d, with steps of 1d, 1d, 1d" in done.stderr, done
assert done.stdout == """\
Finished at 3d.
sky.rain to sea: 1800 sent, 1200 received, 600 still on its way
sky.rain to land: 5400 sent, 5400 received
sea budget: 1000 at the start, 1200 received, 0 gained, 0 sent, 0 lost, 2200 at the end, 0 unexplained
land budget: 50 at the start, 5400 received, 0 gained, 0 sent, 0 lost, 5450 at the end, 0 unexplained
""", done

#!/usr/bin/env python3
"""Unfinished saves that have folders which the coupler may not change, or even read."""
import ctypes
import os
from pathlib import Path

from basins import describe_sky_and_land
from common import run

# Root ignores permissions, so the programs that this starts give up that power.
PR_CAPBSET_DROP, CAP_DAC_OVERRIDE, CAP_DAC_READ_SEARCH = 24, 1, 2
for power in CAP_DAC_OVERRIDE, CAP_DAC_READ_SEARCH:
    ctypes.CDLL(None).prctl(PR_CAPBSET_DROP, power, 0, 0, 0)
Path("kept").mkdir(0o500)
if os.system("touch kept/probe 2> /dev/null") == 0:
    Path(os.environ["SKIP_FILE"]).write_text("this user can't be made to obey permissions")
    raise SystemExit

SUMMARY = "Finished at 3d.\nsky.rain: 7200 sent, 7200 received\n"

describe_sky_and_land("grid", """if [ $verb = save ]; then
  grid="$MONSOON_FOLDER/$last/grid"; mkdir "$grid"; echo cells > "$grid/cells"; chmod a-w "$grid"
  if [ $attempt = 1 ]; then exit 1; fi
fi""")
done = run("grid")
assert done.stdout == SUMMARY and "attempt 2 starts from 0s" in done.stderr, done
os.system("chmod -R u+rwx .")  # So that this folder can be removed.

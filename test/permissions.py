#!/usr/bin/env python3
"""Unfinished saves that have folders which the coupler may not change, or even read."""
import ctypes
import os
import subprocess
from pathlib import Path

from common import command, run
from descriptions import SKY_AND_LAND_SUMMARY, describe_sky_and_land

# Root ignores permissions, so the programs that this starts give up that power.
PR_CAPBSET_DROP, CAP_DAC_OVERRIDE, CAP_DAC_READ_SEARCH = 24, 1, 2
for power in CAP_DAC_OVERRIDE, CAP_DAC_READ_SEARCH:
    ctypes.CDLL(None).prctl(PR_CAPBSET_DROP, power, 0, 0, 0)
Path("kept").mkdir(0o500)
if os.system("touch kept/probe 2> /dev/null") == 0:
    Path(os.environ["SKIP_FILE"]).write_text("this user can't be made to obey permissions")
    raise SystemExit

describe_sky_and_land("grid", """if [ $verb = save ]; then
  grid="$MONSOON_FOLDER/$last/grid"; mkdir "$grid"; echo cells > "$grid/cells"; chmod a-w "$grid"
  if [ $attempt = 1 ]; then exit 1; fi
fi""")
done = run("grid")
assert done.stdout == SKY_AND_LAND_SUMMARY and "attempt 2 starts from 0s" in done.stderr, done

# The same goes for any mode, however the save ends. What its links lead to stays as it is.
os.system("chmod 700 kept; echo cells > kept/cells; chmod 400 kept/cells; chmod 500 kept")
for mode in "000", "100", "300", "400", "500", "600":
    for ending, exit_code in ("exit 1", 0), ("kill -9 $(cat coupler); exit", -9):
        name = f"mode{mode}_{-exit_code}"
        describe_sky_and_land(name, f"""if [ $tag = 1.5 ]; then
          here=$PWD; cd "$MONSOON_FOLDER/$last"; mkdir -p a/b/c; touch a/b/c/d; mkfifo a/pipe
          ln -s "$here/kept" a/b/folder; ln -s "$here/kept/cells" a/file; ln "$here/kept/cells" a/b/hard
          chmod {mode} a/b/c/d a/b/c a/b a .; cd "$here"; {ending}
        fi""")
        noting_pid = ["sh", "-c", 'echo $$ > coupler; exec "$@"', "sh", *command(name)]
        done = subprocess.run(noting_pid, capture_output=True, text=True, timeout=120)
        assert done.returncode == exit_code and (exit_code or "sky, saving" in done.stderr), done
        assert run(name).stdout == SKY_AND_LAND_SUMMARY and not Path(name, "scratch").exists()
        assert [Path(path).stat().st_mode & 0o777 for path in ("kept", "kept/cells")] == [0o500, 0o400]

os.system("chmod -R u+rwx .")  # So that this folder can be removed.

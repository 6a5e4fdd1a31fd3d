#!/usr/bin/env python3
"""Models that take seconds to go after SIGKILL, as large ones do while their memory is freed."""
import ctypes
import os
import subprocess
import sys
import time
from pathlib import Path

from common import PROGRAM, living_models, started
from descriptions import describe

PTRACE_SEIZE = 0x4206


def run_with_slow_exit(name, script):
    """In the first attempt, `hold PID` in the river's script makes that process slow to go.

    A traced process hasn't gone until its tracer has waited for it, so this needs no real memory.
    """
    asked, held = Path(f"{name}.asked"), Path(f"{name}.held")
    os.mkfifo(asked)
    os.mkfifo(held)
    hold = f"hold() {{ if [ -e {asked} ]; then echo $1 > {asked}; read _ < {held}; fi; }}"
    describe(name, length="2d", river={"command": ["sh", "-c", f"{hold}\n{script}", PROGRAM], "timeout": "3s"})
    with started(name, subprocess.PIPE) as coupler:
        pid = int(asked.read_text())
        asked.unlink()
        if ctypes.CDLL(None).ptrace(PTRACE_SEIZE, pid, None, None) != 0:
            Path(os.environ["SKIP_FILE"]).write_text("this machine doesn't allow ptrace")
            sys.exit()
        held.write_text("\n")
        while os.waitid(os.P_PID, pid, os.WEXITED | os.WNOWAIT).si_code == os.CLD_TRAPPED:
            time.sleep(0.01)  # SIGTERM only pauses it.
        time.sleep(2)
        assert not Path(name, "scratch/2").exists(), "the retry didn't wait"
        os.waitpid(pid, 0)
        log = coupler.communicate(timeout=60)[1]
    assert coupler.returncode == 0 and not living_models(name), log


run_with_slow_exit("abandoned", 'hold $$; exec "$0" toy river --fault nan --above 2h')
run_with_slow_exit("hung", 'hold $$; exec "$0" toy river --fault hang --above 2h')
run_with_slow_exit("helper", 'sleep 60 & hold $!; exec "$0" toy river --fault nan --above 2h')
run_with_slow_exit("finished", 'sleep 60 & hold $!; "$0" toy river; wait')

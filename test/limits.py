#!/usr/bin/env python3
"""What a model's process is given, how it's stopped, and how much it may say."""
from pathlib import Path

from common import living_models, run
from descriptions import describe, describe_counting
from models import model, python

NOTING = """
import resource, signal, sys, time
top = os.environ["MONSOON_FOLDER"]
def note(text):
    with open(top + ".notes", "a") as notes:
        print(text, file=notes)
"""


def probe(name, first="", request="", last=""):
    """A model with no outputs, which can call `note` first, at each request and last."""
    return model(name, python(request, NOTING + first, last), memory="200M", timeout="20s")


def try_models(name, exit_code, *models):
    """Returns what the coupler printed, and the models' notes."""
    describe(name, length="1d", retries=0, exchanges=[], models=models)
    log = run(name, exit_code).stderr
    assert not living_models(name)
    notes = Path(f"{name}.notes")
    return log, notes.read_text().splitlines() if notes.exists() else []


# It can't raise its memory limit, leads a process group of its own, and holds the folder's lock.
_, notes = try_models("given", 0, probe("a", first="""
note(resource.getrlimit(resource.RLIMIT_DATA))
note(os.getpgid(0) != os.getpgid(os.getppid()))
note(os.path.samestat(os.fstat(3), os.stat(top + "/lock")))
"""))
assert notes == [str((200 << 20, 200 << 20)), "True", "True"], notes

# At the end of a season, a model has time to finish by itself.
_, notes = try_models("ends", 0, probe("a", last="time.sleep(2); note('finished')"))
assert notes == ["finished"], notes

# A model that's abandoned for another's fault gets SIGTERM and a moment, but never the end of its
# requests, which would tell it that the season was over.
tidy = "signal.signal(signal.SIGTERM, lambda *_: (time.sleep(0.1), note('tidied'), sys.exit()))"
refuses = "if verb == 'step': reply = f'{tag} error no'"
_, notes = try_models(
    "abandoned", 1, probe("a", first=tidy, last="note('finished')"), probe("b", request=refuses)
)
assert notes == ["tidied"], notes

# One that dies between its turns is blamed at its next request.
dies = "if verb == 'step': print(reply, file=replies, flush=True); os._exit(7)"
log, _ = try_models("dies", 1, probe("a", request=dies), probe("b"))
assert "began with a, saving the checkpoint at 1d: it exited with code 7" in log, log

# A reply may have a mebibyte, and no more.
try_models("longest", 0, probe("a", request="reply = reply.ljust(1 << 20)"))
log, _ = try_models("too_long", 1, probe("a", request="reply = reply.ljust((1 << 20) + 1)"))
assert "a line with no end" in log, log

# A huge value is quoted only in part.
for digits in 5_200, 900_000:
    name = f"huge{digits}"
    value = f"$(printf '%0199d7%0{digits - 200}d' 0 0 | tr 0 9)"
    quirks = f'if [ $verb = step ]; then out="steps={value} starts=0"; fi'
    describe_counting(name, "1d", "1d", "1h", quirks, retries=0)
    done = run(name, 1)
    assert done.stdout == ""
    for text in done.stderr, *(Path(name, file).read_text() for file in ["report.txt", "troubles.log"]):
        assert f"steps was {'9' * 199}7..., and" in text and len(text) < 2000, len(text)

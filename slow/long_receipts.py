#!/usr/bin/env python3
"""Times the default work limit on very long receipts. It needs four idle cores, and takes a minute
or two, so run it by hand: stet build && PROGRAM=tmp/main slow/long_receipts.py"""
import random
import sys
import tempfile
import time
from pathlib import Path

sys.path.insert(0, str(Path(__file__).resolve().parent.parent / "test"))

from piles import as_input, at_random, save
from program import start, timed

EXPECTED = """\
INCOMPLETE: the work limit was reached. Sets and rules of 2 or more products may be missing.
Read 300 receipts with 100,000 products.
Found 99,890 sets of up to 4 products on at least 40 receipts.
Kept 2 rules.

lift  together    out of   share   overall  rule
1.70        40        87   46.0%        81  p97894 suggests p25496
1.70        40        81   49.4%        87  p25496 suggests p97894
"""


def side_by_side(path, cores, runs):
    for process in [start(f"-m 40 {path}", cores) for _ in range(runs)]:
        stdout, stderr = process.communicate()
        assert (stdout.decode(), process.returncode) == (EXPECTED, 1), (stdout, stderr)


def time_on(path, cores):
    """Returns the seconds that a run takes, and its processor time. Busy cores slow each other
    down, so it makes enough runs side by side to keep four busy."""
    started, runs = time.monotonic(), 4 // cores
    _, used = timed(lambda: side_by_side(path, cores, runs))
    seconds, used = time.monotonic() - started, used / runs
    print(f"STET_CORES={cores}: {seconds:.0f} s, and {used:.0f} s of processor time")
    return seconds, used


random.seed(1)
with tempfile.NamedTemporaryFile() as file:
    save(file.name, as_input(at_random(300, 20_000, [f"p{number}" for number in range(100_000)])))
    seconds, used = time_on(file.name, cores=4)
    assert seconds < 30, "it took more than half a minute"
    assert used < 1.3 * time_on(file.name, cores=1)[1], "more cores added work"

#!/usr/bin/env python3
"""Times the default work limit on very long receipts. It needs four idle cores, and takes a minute
or two, so run it by hand: stet build && PROGRAM=tmp/main slow/long_receipts.py"""
import os
import random
import resource
import subprocess
import tempfile
import time

EXPECTED = """\
INCOMPLETE: the work limit was reached. Sets and rules of 2 or more products may be missing.
Read 300 receipts with 100,000 products.
Found 99,890 sets of up to 4 products on at least 40 receipts.
Kept 2 rules.

lift  together    out of   share   overall  rule
1.70        40        87   46.0%        81  p97894 suggests p25496
1.70        40        81   49.4%        87  p25496 suggests p97894
"""


def processor_time():
    return sum(resource.getrusage(resource.RUSAGE_CHILDREN)[:2])


def timed(path, cores):
    """Returns the seconds that it took, and its processor time."""
    started, used = time.monotonic(), processor_time()
    env = {**os.environ, "STET_CORES": str(cores)}
    done = subprocess.run([env["PROGRAM"], "-m", "40", path], capture_output=True, text=True, env=env)
    seconds, used = time.monotonic() - started, processor_time() - used
    print(f"STET_CORES={cores}: {seconds:.0f} s, and {used:.0f} s of processor time")
    assert (done.returncode, done.stdout) == (1, EXPECTED), done
    return seconds, used


random.seed(1)
with tempfile.NamedTemporaryFile("w") as file:
    for _ in range(300):
        print(",".join(f"p{number}" for number in random.sample(range(100_000), 20_000)), file=file)
    file.flush()

    seconds, used = timed(file.name, cores=4)
    assert seconds < 30, "it took more than half a minute"
    assert used < 1.4 * timed(file.name, cores=1)[1], "more cores added work"

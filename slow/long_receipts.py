#!/usr/bin/env python3
"""Times the default work limit on very long receipts. It needs four idle cores, and takes a minute
or two, so run it by hand: stet build && PROGRAM=tmp/main slow/long_receipts.py"""
import os
import random
import resource
import subprocess
import tempfile
import time

EXPECTED = """\
INCOMPLETE: the work limit was reached. Sets and rules of 2 or more products may be missing.
Read 300 receipts with 100,000 products.
Found 99,890 sets of up to 4 products on at least 40 receipts.
Kept 2 rules.

lift  together    out of   share   overall  rule
1.70        40        87   46.0%        81  p97894 suggests p25496
1.70        40        81   49.4%        87  p25496 suggests p97894
"""


def processor_time():
    return sum(resource.getrusage(resource.RUSAGE_CHILDREN)[:2])


def timed(path, cores):
    """Returns the seconds that a run takes, and its processor time. Busy cores slow each other
    down, so it makes enough runs side by side to keep four busy."""
    started, used = time.monotonic(), processor_time()
    env = {**os.environ, "STET_CORES": str(cores)}
    command = [env["PROGRAM"], "-m", "40", path]
    pipes = {"stdout": subprocess.PIPE, "stderr": subprocess.PIPE, "text": True}
    runs = [subprocess.Popen(command, env=env, **pipes) for _ in range(4 // cores)]
    results = [(run.communicate()[0], run.returncode) for run in runs]
    seconds, used = time.monotonic() - started, (processor_time() - used) / len(runs)
    print(f"STET_CORES={cores}: {seconds:.0f} s, and {used:.0f} s of processor time")
    assert set(results) == {(EXPECTED, 1)}, results
    return seconds, used


random.seed(1)
with tempfile.NamedTemporaryFile("w") as file:
    for _ in range(300):
        print(",".join(f"p{number}" for number in random.sample(range(100_000), 20_000)), file=file)
    file.flush()

    seconds, used = timed(file.name, cores=4)
    assert seconds < 30, "it took more than half a minute"
    assert used < 1.3 * timed(file.name, cores=1)[1], "more cores added work"

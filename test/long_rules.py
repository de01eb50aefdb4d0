#!/usr/bin/env python3
"""Five million rules of up to 19 products are sifted in 14 s on four cores, or 56 s on one."""
import os
import resource
import subprocess
from itertools import combinations

PARTS = [f"p{number}" for number in range(19)]


def sift(name, receipts, options):
    """Returns the report's lines about its rules."""
    with open("in", "w") as file:
        file.writelines(",".join(receipt) + "\n" for receipt in receipts)
    command = [os.environ["PROGRAM"], "in", "-m", "100", "-s", "19", *options.split()]
    before = sum(resource.getrusage(resource.RUSAGE_CHILDREN)[:2])
    with subprocess.Popen(command, stdout=subprocess.PIPE) as run:
        summary = run.stdout.read(1000).decode().partition("\n\n")[0]
        while run.stdout.read(1 << 20):
            pass
    seconds = sum(resource.getrusage(resource.RUSAGE_CHILDREN)[:2]) - before
    timing = f"{name}: {seconds:.1f} s of processor time"
    print(timing)
    assert run.returncode == 0 and seconds < 56, timing
    return summary.splitlines()[2:]


kit = [PARTS] * 3000 + list(combinations(PARTS, 16))
assert sift("each way to lack three", kit, "--min-z 5") == [
    "Kept 4,980,356 rules.",
    "Set aside 342 rules with a z under 5.00.",
]

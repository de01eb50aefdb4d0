#!/usr/bin/env python3
"""A wider catalogue takes time for its own receipts, and not for each pair of its products."""
import os
import resource
import subprocess


def timed(rows, options):
    """Returns the report's totals, and the least processor time in three runs."""
    with open("in", "w") as file:
        file.writelines(",".join(row) + "\n" for row in rows)
    command = [os.environ["PROGRAM"], "in", "--max-work", "100000000", *options.split()]
    times = []
    for _ in range(3):
        before = sum(resource.getrusage(resource.RUSAGE_CHILDREN)[:2])
        done = subprocess.run(command, capture_output=True, text=True, check=True)
        times.append(sum(resource.getrusage(resource.RUSAGE_CHILDREN)[:2]) - before)
    return done.stdout.partition("\n\n")[0].splitlines(), min(times)


def check(shape, size, options):
    """Returns the totals for a pile of that size, which is timed against an eighth of it."""
    _, small = timed(shape(size // 8), options)
    totals, large = timed(shape(size), options)
    times = f"{shape.__name__} {options}: {large:.2f} s, and {small:.2f} s for an eighth"
    print(times)
    assert large < 20 * small, times
    return totals


def pairs(size):
    return ([f"a{number}", f"b{number}"] for number in range(size) for _ in range(2))


assert check(pairs, 250_000, "-m 2") == [
    "Read 500,000 receipts with 500,000 products.",
    "Found 750,000 sets of up to 4 products on at least 2 receipts.",
    "Kept 500,000 rules.",
]

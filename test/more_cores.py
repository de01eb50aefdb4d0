#!/usr/bin/env python3
"""More cores cut a pile into more batches. Whatever its shape, that mustn't add much work."""
import os
import random
import resource
import subprocess


def processor_time():
    return sum(resource.getrusage(resource.RUSAGE_CHILDREN)[:2])


def timed(options, cores):
    """Returns the report, and the least processor time in three runs, since others share the CPU."""
    command = [os.environ["PROGRAM"], "in", *options.split()]
    env = {**os.environ, "STET_CORES": str(cores)}
    times = []
    for _ in range(3):
        before = processor_time()
        done = subprocess.run(command, capture_output=True, env=env)
        times.append(processor_time() - before)
        assert done.returncode == 0, (options, done.stderr)
    return done.stdout, min(times)


def check(receipts, length, products, options, copies=1):
    # The names are long so that there are more pieces of the file than cores.
    names = [f"the product numbered {number}" for number in range(products)]
    with open("in", "w") as file:
        rows = (",".join(random.sample(names, length)) + "\n" for _ in range(receipts))
        file.write("".join(rows) * copies)

    report, alone = timed(options, cores=1)
    shared_report, shared = timed(options, cores=16)
    times = f"{receipts * copies} receipts of {length}: {alone:.2f} s on 1 core, {shared:.2f} s on 16"
    print(times)
    assert shared_report == report, options
    assert shared < 3 * alone, times


random.seed(4)

# Anchors that have their own rows, on short receipts and on long ones.
check(50_000, 12, 5000, "-m 120 -s 3", copies=40)
check(2000, 500, 20_000, "-m 28", copies=2)

# Anchors that share rows, of many columns and of few.
check(3000, 300, 1000, "-m 4000 -s 2", copies=12)
check(64, 20_000, 30_000, "-m 43 -s 2")

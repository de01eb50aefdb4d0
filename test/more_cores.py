#!/usr/bin/env python3
"""More cores cut a pile into more batches. Whatever its shape, that mustn't add much work."""
import random

from piles import as_input, at_random, save
from program import report, timed


def check(receipts, length, products, options, copies=1):
    # The names are long so that there are more pieces of the file than cores.
    names = [f"the product numbered {number}" for number in range(products)]
    save("in", as_input(at_random(receipts, length, names)) * copies)

    expected, alone = timed(lambda: report(f"in {options}", cores=1), tries=3)
    shared_report, shared = timed(lambda: report(f"in {options}", cores=16), tries=3)
    times = f"{receipts * copies} receipts of {length}: {alone:.2f} s on 1 core, {shared:.2f} s on 16"
    print(times)
    assert shared_report == expected, options
    assert shared < 3 * alone, times


random.seed(4)

# Anchors that have their own rows, on short receipts and on long ones.
check(50_000, 12, 5000, "-m 120 -s 3", copies=40)
check(2000, 500, 20_000, "-m 28", copies=2)

# Anchors that share rows, of many columns and of few.
check(3000, 300, 1000, "-m 4000 -s 2", copies=12)
check(64, 20_000, 30_000, "-m 43 -s 2")

#!/usr/bin/env python3
"""A wider catalogue takes time for its own receipts, and not for each pair of its products."""
import random

from piles import as_input, save
from program import report, timed


def totals_and_seconds(receipts, options):
    save("in", as_input(receipts))
    text, seconds = timed(lambda: report(f"in --max-work 100000000 {options}"), tries=3)
    return text.partition("\n\n")[0].splitlines(), seconds


def check(shape, size, options):
    """Returns the totals for a pile of that size, which is timed against an eighth of it."""
    _, small = totals_and_seconds(shape(size // 8), options)
    totals, large = totals_and_seconds(shape(size), options)
    times = f"{shape.__name__} {options}: {large:.2f} s, and {small:.2f} s for an eighth"
    print(times)
    assert large < 20 * small, times
    return totals


def pairs(size):
    return ([f"a{number}", f"b{number}"] for number in range(size) for _ in range(2))


def families(size):
    """Each receipt has some of one family, whose products can be ranked anywhere."""
    for family in random.choices(range(size), k=10 * size):
        yield [f"{family} {member}" for member in random.sample(range(5), random.randint(1, 3))]


def chains(size):
    """Each product's partners are ranked right beside it, and have to be met more often."""
    return ([f"{number + i:07}" for i in range(3)] for number in range(size) for _ in range(5))


def strangers(size):
    """Every product is frequent, and hardly any pair is."""
    return ([f"{random.randrange(size)}" for _ in range(4)] for _ in range(2 * size))


random.seed(7)
check(families, 60_000, "-m 3")
check(chains, 240_000, "-m 10 --sets")
check(strangers, 300_000, "-m 2 --sort z")
assert check(pairs, 1_000_000, "-m 2") == [
    "Read 2,000,000 receipts with 2,000,000 products.",
    "Found 3,000,000 sets of up to 4 products on at least 2 receipts.",
    "Kept 2,000,000 rules.",
]

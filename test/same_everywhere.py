#!/usr/bin/env python3
"""A report is the same on any number of cores and in any order, even if it's cut short."""
import os
import random

from piles import as_input, save, shop
from plain import plain_sets, printed_sets
from program import report


def redirected(path, options, cores, is_complete):
    with open(path, "rb") as file:
        return report(options, cores, is_complete, stdin=file)


def check(receipts, copies, min_count, max_size, stops):
    """`stops` has work limits, each with the size that it stops in, or None if it's enough."""
    save("given", as_input(receipts) * copies)
    mixed = [random.sample(receipt, len(receipt)) for receipt in receipts] * copies
    random.shuffle(mixed)
    piped = as_input(mixed)
    save("mixed", piped)
    assert os.path.getsize("given") > 4 << 20, "a pipe would be read on one core"

    sets = plain_sets(receipts, min_count, max_size, copies)
    for work, size in stops.items():
        is_complete = size is None
        for listing in ("", "--sets"):
            options = f"-m {min_count} -s {max_size} --max-work {work} {listing}"
            expected = redirected("given", options, 1, is_complete)
            assert redirected("given", options, 3, is_complete) == expected, options
            assert redirected("mixed", options, 8, is_complete) == expected, options
            assert report(options, 2, is_complete, piped=piped) == expected, options

        summary, found = expected.partition("\n\n")[0], printed_sets(expected)
        if is_complete:
            assert found == sets, options
            continue

        # It stopped partway through that size, and has all of the smaller ones.
        assert f"of {size} or more products may be missing" in summary, (options, summary)
        assert found.items() < sets.items(), options
        assert max(map(len, found)) == size == min(map(len, sets.keys() - found.keys())), options
        if size == 2:
            rank = {names: (-count, names) for names, count in sets.items() if len(names) == 1}
            pairs = [names for names in sets if len(names) == 2]
            pairs.sort(key=lambda pair: sorted((rank[name,] for name in pair), reverse=True))
            assert set(pairs[: len(found) - len(rank)]) <= found.keys(), "not the commonest pairs"


random.seed(3)

# An ordinary shop. With little work, some anchors also run out of allowance for counting ahead.
check(shop(8000, 3000), 12, 36, max_size=4, stops={30: 2, 180: 3, 250: 4, 100_000: None})

# Receipts so long that the anchors from 64 on share their rows, and have their larger sets counted
# only in their turn.
names = [f"p{number}" for number in range(150)]
crowded = [random.sample(names, 110) for _ in range(20)]
crowded += [random.sample(names, 2) for _ in range(300)]
check(crowded, 500, 14 * 500, max_size=3, stops={20: 2, 40: 2, 140: 3, 300: 3, 100_000: None})

#!/usr/bin/env python3
"""A report is the same on any number of cores and in any order, even if it's cut short."""
import os
import random
import subprocess

from plain import plain_sets, printed_sets, shop


def report(path, options, cores, is_piped=False):
    command = [os.environ["PROGRAM"], *options.split()]
    with open(path, "rb") as file:
        source = {"input": file.read()} if is_piped else {"stdin": file}
        env = {**os.environ, "STET_CORES": str(cores)}
        done = subprocess.run(command, capture_output=True, env=env, **source)
    assert done.returncode == int(done.stdout.startswith(b"INCOMPLETE")), (options, done.stderr)
    return done.stdout.decode()


def save(path, receipts):
    with open(path, "w") as file:
        file.writelines(",".join(receipt) + "\n" for receipt in receipts)


def check(receipts, copies, min_count, max_size, stops):
    """`stops` has work limits, each with the size that it stops in, or None if it's enough."""
    save("given", receipts * copies)
    mixed = [random.sample(receipt, len(receipt)) for receipt in receipts] * copies
    random.shuffle(mixed)
    save("mixed", mixed)
    assert os.path.getsize("given") > 4 << 20, "a pipe would be read on one core"

    sets = plain_sets(receipts, min_count, max_size, copies)
    for work, size in stops.items():
        for listing in ("", "--sets"):
            options = f"-m {min_count} -s {max_size} --max-work {work} {listing}"
            expected = report("given", options, cores=1)
            assert report("given", options, cores=3) == expected, options
            assert report("mixed", options, cores=8) == expected, options
            assert report("mixed", options, cores=2, is_piped=True) == expected, options

        summary, _, table = expected.partition("\n\n")
        found = printed_sets(table.splitlines()[1:])
        if size is None:
            assert not summary.startswith("INCOMPLETE") and found == sets, options
            continue

        # It stopped partway through that size, and has all of the smaller ones.
        assert f"of {size} or more products may be missing" in summary, (options, summary)
        assert found.items() < sets.items(), options
        assert max(map(len, found)) == size == min(map(len, sets.keys() - found.keys())), options
        if size == 2:
            rank = {names: (-count, names) for names, count in sets.items() if len(names) == 1}
            pairs = [names for names in sets if len(names) == 2]
            pairs.sort(key=lambda pair: sorted((rank[name,] for name in pair), reverse=True))
            assert set(pairs[: len(found) - len(rank)]) <= found.keys(), "not the commonest pairs"


random.seed(3)

# An ordinary shop. With little work, some anchors also run out of allowance for counting ahead.
check(shop(8000, 3000), 12, 36, max_size=4, stops={30: 2, 180: 3, 250: 4, 100_000: None})

# Receipts so long that the anchors from 64 on share their rows, and have their larger sets counted
# only in their turn.
names = [f"p{number}" for number in range(150)]
crowded = [random.sample(names, 110) for _ in range(20)]
crowded += [random.sample(names, 2) for _ in range(300)]
check(crowded, 500, 14 * 500, max_size=3, stops={20: 2, 40: 2, 140: 3, 300: 3, 100_000: None})

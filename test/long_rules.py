#!/usr/bin/env python3
"""Five million rules of up to 19 products are sifted in 14 s on four cores, or 56 s on one."""
import random
import re
from itertools import combinations

from piles import as_input, mixed_appetites, save
from program import start, timed

PARTS = [f"p{number}" for number in range(19)]


def rule_totals(options):
    """Returns the report's lines about its rules. The table is too large to keep."""
    with start(f"in -m 100 -s 19 {options}") as process:
        summary = process.stdout.read(1000).decode().partition("\n\n")[0]
        while process.stdout.read(1 << 20):
            pass
        assert process.wait() == 0, (options, process.stderr.read())
    return summary.splitlines()[2:]


def easy_seconds():
    """Times as many rules whose forms are nearly all ruled out, which is usually 9 s."""
    save("in", as_input(mixed_appetites(50_000, 19)))
    return timed(lambda: rule_totals("--sort z"))[1]


def sift(name, receipts, options):
    save("in", as_input(receipts))
    lines, seconds = timed(lambda: rule_totals(options))
    timing = f"{name}: {seconds:.1f} s of processor time"
    print(timing)

    # A slow or busy machine gets that much longer.
    assert seconds < 56 or seconds < 56 * easy_seconds() / 9, timing
    return lines


def lacking(count, weights):
    lost = set()
    while len(lost) < count:
        lost.update(random.choices(PARTS, weights))
    return [part for part in PARTS if part not in lost]


def check(name, receipts, options):
    lines = sift(name, receipts, options)
    rules = sum(int(re.search(r"[\d,]+", line)[0].replace(",", "")) for line in lines)
    assert rules > 4_900_000, ("the pile is too dull", lines)


# A form's z falls with its share and with its receipts. In these piles, what raises one lowers the
# other, so no form stands for the rest. They differ in how alike the forms of one size are.
random.seed(8)
uneven = [1.2**number for number in range(19)]
check("uneven", [PARTS] * 100_000 + [lacking(3, uneven) for _ in range(30_000)], "--sort z")
check("even", [PARTS] * 2000 + [lacking(4, None) for _ in range(2000)], "--min-z 5 --sort gain")
check("in a shop", [PARTS] * 3000 + [*combinations(PARTS, 17)] + [["tea"]] * 10**6, "--sort lift")

kit = [PARTS] * 3000 + list(combinations(PARTS, 16))
assert sift("each way to lack three", kit, "--min-z 5") == [
    "Kept 4,980,356 rules.",
    "Set aside 342 rules with a z under 5.00.",
]

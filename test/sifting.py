#!/usr/bin/env python3
"""Compares sifted reports with the plain report, sifted by hand, and times millions of rules."""
import random
import re
from fractions import Fraction
from itertools import combinations
from math import floor, isqrt

from piles import as_input, mixed_appetites, save, shop
from plain import names_in, plain_sets
from program import report, timed


def measures(line, counts):
    """Returns the lowest gain of a line's rule, and the square of its lowest z."""
    premise, product = re.split(" suggests? ", line.split(None, 5)[5])
    premise = names_in(premise)
    k, n = counts[tuple(sorted(premise + (product,)))], counts[premise]
    forms = [form for size in range(len(premise)) for form in combinations(premise, size)]
    forms = [(counts[tuple(sorted(form + (product,)))], counts[form]) for form in forms]
    gain = min(Fraction(k * N, n * K) for K, N in forms)
    z2 = min(Fraction((k * N - n * K) ** 2 * N, n * (N - n) * K * (N - K)) for K, N in forms)
    return gain, z2


def decimals(hundredths):
    return f"{hundredths // 100}.{hundredths % 100:02}"


def rules(count):
    return f"{count:,} rule{'' if count == 1 else 's'}"


def sifted(plain, measured, min_gain, min_z, order):
    """`measured` has the measures for each rule of the plain report."""
    blank = plain.index("")
    kept = [(line, gain, z2) for line, (gain, z2) in zip(plain[blank + 2 :], measured)]
    with_gain = [rule for rule in kept if rule[1] >= Fraction(min_gain or 0)]
    shown = [rule for rule in with_gain if rule[2] >= Fraction(min_z or 0) ** 2]
    lines = plain[: blank - 1] + [f"Kept {rules(len(shown))}."]
    if min_gain:
        lines += [f"Set aside {rules(len(kept) - len(with_gain))} with a gain under {min_gain}."]
    if min_z:
        lines += [f"Set aside {rules(len(with_gain) - len(shown))} with a z under {min_z}."]

    after_lift = plain[blank + 1].index("lift") + len("lift")
    rows = []
    for line, gain, z2 in shown:
        z = (isqrt(floor(40_000 * z2)) + 1) // 2
        columns = [line.split()[0], decimals(floor(100 * gain + Fraction(1, 2))), decimals(z)]
        rows.append(columns + [line[after_lift:]])
    titles = ["lift", "gain", "z"]
    rows.sort(key=lambda row: -Fraction(row[titles.index(order)]))
    rows.insert(0, titles + [plain[blank + 1][after_lift:]])
    widths = [max(len(row[i]) for row in rows) for i in range(3)]
    table = ["  ".join(row[i].rjust(widths[i]) for i in range(3)) + row[3] for row in rows]
    return lines + ([""] + table if shown else [])


def check(receipts, min_count, max_size, siftings, copies=1, too_little_work=()):
    save("in", as_input(receipts) * copies)
    counts = {(): len(receipts) * copies, **plain_sets(receipts, min_count, max_size, copies)}
    for work in (100_000, *too_little_work):
        limits = f"in -m {min_count} -s {max_size} --max-work {work}"
        is_complete = work not in too_little_work
        plain = report(limits, 4, is_complete).splitlines()
        measured = [measures(line, counts) for line in plain[plain.index("") + 2 :]]
        for min_gain, min_z, order in siftings:
            options = f"{limits} --sort {order}"
            options += f" --min-gain {min_gain}" if min_gain else ""
            options += f" --min-z {min_z}" if min_z else ""
            expected = sifted(plain, measured, min_gain, min_z, order)
            assert "" in expected, ("no rule is shown", options)
            cores = random.choice([1, 3, 8])
            assert report(options, cores, is_complete).splitlines() == expected, options


random.seed(4)
unsifted = [(None, None, "gain"), (None, None, "z")]

# Enough rules for many runs and pieces.
bars = [("2.00", "5.00", "lift"), ("1.50", None, "z"), (None, "2.25", "gain")]
check(shop(20_000, 4000), 3, 4, unsifted + bars, too_little_work=(400,))

# Long rules, most of whose forms are ruled out without being looked at.
check(mixed_appetites(2000, 9), 5, 9, unsifted + [("1.02", "1.00", "z")], too_little_work=(10,))

# A kit whose parts go missing unevenly, so that few forms are ruled out and the rest are screened.
parts = [f"p{number}" for number in range(10)]
lost = (random.choices(parts, [1.2**number for number in range(10)], k=3) for _ in range(200))
kit = [parts] * 200 + [[part for part in parts if part not in some] for some in lost]
check(kit, 5, 10, unsifted + [("1.01", "2.00", "z")], copies=100)

# Twenty million receipts, so that z's arithmetic outgrows 128 bits.
pile = [["a", "b"]] * 7 + [["a", "b", "c"]] * 2 + [["a"], ["b"], ["c"]] + [["d"]] * 8
check(pile, 1, 3, unsifted + [("1.10", "1000.00", "z")], copies=1_000_000)

# Millions of rules, with billions of shorter forms in all.
save("in", as_input(mixed_appetites(20_000, 18)))
lines, seconds = timed(lambda: report("in -m 1 -s 18 --min-z 40", cores=4).splitlines())
print(lines[3], f"{seconds:.1f} s of processor time")
assert re.match(r"Set aside 2,\d{3},\d{3} rules", lines[3]), lines[:4]
assert seconds < 40, "sifting took too long"

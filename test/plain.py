"""Helpers for the scripts: a plain pass over a pile, and ways to compare $PROGRAM with it."""
import os
import random
import re
import subprocess
from collections import Counter
from fractions import Fraction
from functools import cache
from itertools import accumulate, combinations


def run(receipts, options, copies=1):
    text = "".join(",".join(receipt) + "\n" for receipt in receipts) * copies
    command = [os.environ["PROGRAM"], *options.split()]
    done = subprocess.run(command, input=text, capture_output=True, text=True)
    summary, _, table = done.stdout.partition("\n\n")
    is_incomplete = summary.startswith("INCOMPLETE")
    assert done.returncode == int(is_incomplete), (options, done.returncode, done.stderr)
    return is_incomplete, table.splitlines()[1:]


def names_in(text):
    return tuple(sorted(re.split(", | and ", text)))


def printed_sets(lines):
    sets = {names_in(text): int(count) for count, text in (line.split(None, 1) for line in lines)}
    assert len(sets) == len(lines), "a set is listed twice"
    return sets


def printed_rules(lines):
    rules = {}
    for line in lines:
        _, together, out_of, _, overall, text = line.split(None, 5)
        premise, product = re.split(" suggests? ", text)
        rules[names_in(premise), product] = (int(together), int(out_of), int(overall))
    assert len(rules) == len(lines), "a rule is listed twice"
    return rules


def plain_sets(receipts, min_count, max_size, copies):
    counts = Counter()
    for receipt in receipts:
        for size in range(1, max_size + 1):
            counts.update(combinations(sorted(set(receipt)), size))
    return {names: n * copies for names, n in counts.items() if n * copies >= min_count}


def plain_rules(sets, total):
    counts = {(): total, **sets}

    @cache
    def share(premise, product):
        return Fraction(counts[tuple(sorted(premise + (product,)))], counts[premise])

    rules = {}
    for names, together in sets.items():
        for product in names:
            premise = tuple(name for name in names if name != product)
            shorter = [part for size in range(len(premise)) for part in combinations(premise, size)]
            own = share(premise, product)
            if premise and all(own > share(part, product) for part in shorter):
                rules[premise, product] = (together, counts[premise], counts[(product,)])
    return rules


def check(receipts, min_count, max_size, copies=1, too_little_work=()):
    sets = plain_sets(receipts, min_count, max_size, copies)
    rules = plain_rules(sets, len(receipts) * copies)
    assert any(len(premise) == max_size - 1 for premise, _ in rules), "the pile is too dull"

    options = f"-m {min_count} -s {max_size}"
    is_incomplete, lines = run(receipts, f"{options} --sets", copies)
    assert not is_incomplete and printed_sets(lines) == sets, options
    is_incomplete, lines = run(receipts, options, copies)
    assert not is_incomplete and printed_rules(lines) == rules, options

    for work in too_little_work:
        is_incomplete, lines = run(receipts, f"{options} --max-work {work} --sets", copies)
        found = printed_sets(lines)
        assert is_incomplete and found.items() <= sets.items(), (options, work)
        is_incomplete, lines = run(receipts, f"{options} --max-work {work}", copies)
        expected = plain_rules(found, len(receipts) * copies)
        assert is_incomplete and printed_rules(lines) == expected, (options, work)


def shop(receipts, products):
    """A few products are popular and most are rare, and half the receipts have a bundle."""
    names = [f"product {number}" for number in range(products)]
    weights = list(accumulate(1 / (rank + 3) for rank in range(products)))

    def pick(low, high):
        return random.choices(names, cum_weights=weights, k=random.randint(low, high))

    bundles = [pick(2, 4) for _ in range(200)] + [[]] * 200
    return [pick(1, 6) + random.choice(bundles) for _ in range(receipts)]

"""Helpers for the scripts: a plain pass over a pile, and ways to compare $PROGRAM with it."""
import re
from collections import Counter
from fractions import Fraction
from functools import cache
from itertools import combinations

from piles import as_input
from program import report


def names_in(text):
    return tuple(sorted(re.split(", | and ", text)))


def rows_of(text):
    """Returns the lines of a report's table, without its headings."""
    return text.partition("\n\n")[2].splitlines()[1:]


def printed_sets(text):
    lines = rows_of(text)
    sets = {names_in(names): int(count) for count, names in (line.split(None, 1) for line in lines)}
    assert len(sets) == len(lines), "a set is listed twice"
    return sets


def printed_rules(text):
    lines = rows_of(text)
    rules = {}
    for line in lines:
        _, together, out_of, _, overall, rule = line.split(None, 5)
        premise, product = re.split(" suggests? ", rule)
        rules[names_in(premise), product] = (int(together), int(out_of), int(overall))
    assert len(rules) == len(lines), "a rule is listed twice"
    return rules


def plain_sets(receipts, min_count, max_size, copies):
    counts = Counter()
    for receipt in receipts:
        for size in range(1, max_size + 1):
            counts.update(combinations(sorted(set(receipt)), size))
    return {names: n * copies for names, n in counts.items() if n * copies >= min_count}


def plain_rules(sets, total):
    counts = {(): total, **sets}

    @cache
    def share(premise, product):
        return Fraction(counts[tuple(sorted(premise + (product,)))], counts[premise])

    rules = {}
    for names, together in sets.items():
        for product in names:
            premise = tuple(name for name in names if name != product)
            shorter = [part for size in range(len(premise)) for part in combinations(premise, size)]
            own = share(premise, product)
            if premise and all(own > share(part, product) for part in shorter):
                rules[premise, product] = (together, counts[premise], counts[(product,)])
    return rules


def check(receipts, min_count, max_size, copies=1, too_little_work=()):
    sets = plain_sets(receipts, min_count, max_size, copies)
    rules = plain_rules(sets, len(receipts) * copies)
    assert any(len(premise) == max_size - 1 for premise, _ in rules), "the pile is too dull"

    options, piped = f"-m {min_count} -s {max_size}", as_input(receipts) * copies
    assert printed_sets(report(f"{options} --sets", piped=piped)) == sets, options
    assert printed_rules(report(options, piped=piped)) == rules, options

    for work in too_little_work:
        limited = f"{options} --max-work {work}"
        found = printed_sets(report(f"{limited} --sets", is_complete=False, piped=piped))
        assert found.items() <= sets.items(), limited
        expected = plain_rules(found, len(receipts) * copies)
        assert printed_rules(report(limited, is_complete=False, piped=piped)) == expected, limited

#!/usr/bin/env python3
"""Searches piles on both sides of 65,536 frequent products, past which each takes four bytes."""
import random
from collections import Counter

from plain import check


def pile(frequent):
    """Each of that many products is on four receipts, and a few others are on one."""
    names = [f"p{number:05}" for number in range(frequent)]

    # Products that tie are ranked by name, so the last ones get the numbers around the switch. They
    # share sets with each other, and with those that they'd be taken for if a number lost a bit.
    rarest = names[-8:]
    others = [names[number] for number in (0, 1, 63, 64, 65, 4463, 32767, 32768)]
    groups = [rarest[:4], rarest[4:], others[:4], others[4:]]
    groups += [[rare, other] for rare, other in zip(reversed(rarest), others)]
    chosen = random.sample(sorted(set(names) - set(rarest + others)), 9000)
    groups += [chosen[start : start + 3] for start in range(0, len(chosen), 3)]

    receipts = groups * 2
    counts = Counter(name for receipt in receipts for name in receipt)
    receipts += [[name] for name in names for _ in range(4 - counts[name])]
    return receipts + [[f"once {number}"] for number in range(50)]


random.seed(2)
for frequent in (65_536, 65_537, 70_000):
    check(pile(frequent), min_count=2, max_size=3, too_little_work=(5000,))

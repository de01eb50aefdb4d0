#!/usr/bin/env python3
"""Compares the built program, $PROGRAM, with a plain pass over some large piles."""
import random

from piles import shop
from plain import check

random.seed(1)

# Thousands of frequent products, so that each size takes several waves of jobs.
check(shop(40_000, 8000), min_count=4, max_size=4, too_little_work=(100, 600, 900))

# A million receipts, in several pieces, and more than a tile counts at once.
check(shop(50_001, 2000), min_count=200, max_size=4, copies=20)

# A few products that are on most receipts, and so make long sets.
dense = [random.sample("abcdefghijkl", random.randint(6, 11)) for _ in range(1000)]
check(dense, min_count=100, max_size=7, too_little_work=(1, 20))

# The rarest product has so many partners that its sets take several jobs.
partners = [f"p{number}" for number in range(900)]
anchored = [["anchor", *partners[start : start + 20]] for start in range(0, 900, 20)]
check(anchored + [[name] for name in partners] * 50 + [partners[:2]], min_count=1, max_size=3)

# Receipts so long that anchors share their rows, among many short ones that fill many blocks.
names = [f"p{number}" for number in range(150)]
crowded = [random.sample(names, 110) for _ in range(20)]
check(crowded + [random.sample(names, 2) for _ in range(300)], 13 * 60, max_size=3, copies=60)

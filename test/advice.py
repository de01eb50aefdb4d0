#!/usr/bin/env python3
"""On a random pile every rule is luck, so the options that README.md suggests have to keep none."""
import random
import re
from pathlib import Path

from piles import as_input, at_random, save
from program import report

README = (Path(__file__).resolve().parent.parent / "README.md").read_text()
SUGGESTED = re.search(r"start with\s+`(.+?)`", README)[1]


def kept(options):
    # Whoever isn't told of a minimum may well choose a low one.
    minimum = "" if "--min-count" in options else "--min-count 5"
    return int(re.search(r"Kept ([\d,]+)", report(f"in {minimum} {options}"))[1].replace(",", ""))


# Luck goes furthest where two products meet by chance nearly as often as the minimum asks. So the
# narrower the range, the higher the minimum that it needs.
for products in (20_000, 10_000, 4000, 2300):
    random.seed(9)
    save("in", as_input(at_random(1_000_000, 12, [f"{number}" for number in range(products)])))
    assert kept(SUGGESTED) == 0, (products, SUGGESTED, kept(SUGGESTED))

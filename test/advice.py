#!/usr/bin/env python3
"""On a random pile every rule is luck, so the options that README.md suggests have to keep none."""
import os
import random
import re
import subprocess
from pathlib import Path

README = (Path(__file__).resolve().parent.parent / "README.md").read_text()
SUGGESTED = re.search(r"start with\s+`(.+?)`", README)[1]


def save_random(products):
    """Writes a million receipts of 12 products."""
    names = [f"{number}" for number in range(products)]
    with open("in", "w") as file:
        file.writelines(",".join(random.sample(names, 12)) + "\n" for _ in range(1_000_000))


def kept(options):
    # Whoever isn't told of a minimum may well choose a low one.
    minimum = [] if "--min-count" in options else ["--min-count", "5"]
    command = [os.environ["PROGRAM"], "in", *minimum, *options.split()]
    report = subprocess.run(command, capture_output=True, text=True, check=True).stdout
    return int(re.search(r"Kept ([\d,]+)", report)[1].replace(",", ""))


# Luck goes furthest where two products meet by chance nearly as often as the minimum asks. So the
# narrower the range, the higher the minimum that it needs.
for products in (20_000, 10_000, 4000, 2300):
    random.seed(9)
    save_random(products)
    assert kept(SUGGESTED) == 0, (products, SUGGESTED, kept(SUGGESTED))

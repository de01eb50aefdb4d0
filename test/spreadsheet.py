#!/usr/bin/env python3
"""Compares --csv with the usual table, split by hand, and times millions of rows."""
import csv
import io
import random
import re

from piles import at_random, save, shop
from program import run, timed

# A name with a verb in it is quoted, so the first verb outside quotes is the rule's.
RULE = re.compile(r'((?:"(?:[^"\\]|\\.)*"|[^"])+?) suggests? (.+)')


def quoted_input(receipts):
    text = io.StringIO()
    csv.writer(text, quoting=csv.QUOTE_ALL).writerows(receipts)
    return text.getvalue()


def split_by_hand(table):
    heading, *lines = table.split("\n")[:-1]
    titles = re.split("  +", heading.strip())
    rows = [line.split(None, len(titles) - 1) for line in lines]
    if titles[-1] == "set":
        return [titles] + rows
    rows = [row[:-1] + list(RULE.fullmatch(row[-1]).groups()) for row in rows]
    return [titles[:-1] + ["bought", "suggests"]] + rows


def written(cell):
    return '"' + cell.replace('"', '""') + '"' if "," in cell or '"' in cell else cell


def check(options, exit_code=0):
    usual = run(f"in {options}", cores=4)
    done = run(f"in {options} --csv", cores=random.choice([1, 3, 8]))
    assert usual.exit_code == done.exit_code == exit_code, options
    assert usual.stderr == done.stderr, options

    summary, table = usual.stdout.split("\n\n")
    warning = [summary.split("\n")[:1]] if exit_code == 1 else []
    rows = warning + split_by_hand(table)
    text = done.stdout
    assert list(csv.reader(io.StringIO(text, newline=""), strict=True)) == rows, options
    assert text == "".join(",".join(map(written, row)) + "\n" for row in rows), options


def odd_name(number):
    """Half are plain, and the lengths fall on both sides of a label's 32-byte cell."""
    odd = ['"', '""', ",", "\\", "\r", "\t", "\0", ";", "=", "é", "\u2028", "\ufeff"]
    odd += [" and ", " suggest ", " suggests ", "  ", '"' * 20]
    parts = random.choices(odd, k=random.choice([0, 0, 0, 1, 2, 3]))
    return "".join(parts) + "x" * random.randint(0, 35) + str(number)


def write_out(options):
    with open("out", "wb") as file:
        assert run(f"in {options}", cores=4, stdout=file).exit_code == 0, options


random.seed(5)

# Enough rows for many pieces, and names of every kind.
names = {f"product {number}": odd_name(number) for number in range(4000)}
save("in", quoted_input([names[name] for name in receipt] for receipt in shop(20_000, 4000)))
for options in ["", "--sets", "--sort z", "--min-gain 1.5 --min-z 2"]:
    check(f"-m 3 {options}")
    check(f"-m 3 --max-work 400 {options}", exit_code=1)

# Counts of up to seven digits, and a lift of over a million.
save("in", quoted_input([["a", "b"]] * 1_000_000 + [["a"], ["c", "d"]]) * 2)
for options in ["", "--sets", "--sort gain"]:
    check(f"-m 1 {options}")

# Millions of rows take about as long as the table.
save("in", quoted_input(at_random(3000, 12, list(names.values()))))
for options in ["-m 1", "-m 1 --sets"]:
    _, usual = timed(lambda: write_out(options), tries=3)
    _, as_csv = timed(lambda: write_out(f"{options} --csv"), tries=3)
    with open("out", "rb") as file:
        rows = sum(1 for _ in file) - 1
    print(f"{options}: {rows:,} rows in {as_csv:.2f} s of processor time, against {usual:.2f} s")
    assert rows > 2_000_000 and as_csv < 2 * usual, options

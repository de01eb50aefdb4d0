#!/usr/bin/env python3
"""Compares --csv with the usual table, split by hand, and times millions of rows."""
import csv
import io
import os
import random
import re
import resource
import subprocess

from plain import shop

# A name with a verb in it is quoted, so the first verb outside quotes is the rule's.
RULE = re.compile(r'((?:"(?:[^"\\]|\\.)*"|[^"])+?) suggests? (.+)')


def save(receipts, copies=1):
    text = io.StringIO()
    csv.writer(text, quoting=csv.QUOTE_ALL).writerows(receipts)
    with open("in", "wb") as file:
        file.write(text.getvalue().encode() * copies)


def report(options, cores=4, stdout=subprocess.PIPE):
    env = {**os.environ, "STET_CORES": str(cores)}
    command = [env["PROGRAM"], "in", *options.split()]
    return subprocess.run(command, stdout=stdout, stderr=subprocess.PIPE, env=env)


def split_by_hand(table):
    heading, *lines = table.split("\n")[:-1]
    titles = re.split("  +", heading.strip())
    rows = [line.split(None, len(titles) - 1) for line in lines]
    if titles[-1] == "set":
        return [titles] + rows
    rows = [row[:-1] + list(RULE.fullmatch(row[-1]).groups()) for row in rows]
    return [titles[:-1] + ["bought", "suggests"]] + rows


def written(cell):
    return '"' + cell.replace('"', '""') + '"' if "," in cell or '"' in cell else cell


def check(options, exit_code=0):
    usual, done = report(options), report(f"{options} --csv", random.choice([1, 3, 8]))
    assert usual.returncode == done.returncode == exit_code, options
    assert usual.stderr == done.stderr, options

    summary, table = usual.stdout.decode().split("\n\n")
    warning = [summary.split("\n")[:1]] if exit_code == 1 else []
    rows = warning + split_by_hand(table)
    text = done.stdout.decode()
    assert list(csv.reader(io.StringIO(text, newline=""), strict=True)) == rows, options
    assert text == "".join(",".join(map(written, row)) + "\n" for row in rows), options


def odd_name(number):
    """Half are plain, and the lengths fall on both sides of a label's 32-byte cell."""
    odd = ['"', '""', ",", "\\", "\r", "\t", "\0", ";", "=", "é", "\u2028", "\ufeff"]
    odd += [" and ", " suggest ", " suggests ", "  ", '"' * 20]
    parts = random.choices(odd, k=random.choice([0, 0, 0, 1, 2, 3]))
    return "".join(parts) + "x" * random.randint(0, 35) + str(number)


def processor_seconds(options):
    before = sum(resource.getrusage(resource.RUSAGE_CHILDREN)[:2])
    with open("out", "wb") as file:
        assert report(options, stdout=file).returncode == 0, options
    return sum(resource.getrusage(resource.RUSAGE_CHILDREN)[:2]) - before


random.seed(5)

# Enough rows for many pieces, and names of every kind.
names = {f"product {number}": odd_name(number) for number in range(4000)}
save([names[name] for name in receipt] for receipt in shop(20_000, 4000))
for options in ["", "--sets", "--sort z", "--min-gain 1.5 --min-z 2"]:
    check(f"-m 3 {options}")
    check(f"-m 3 --max-work 400 {options}", exit_code=1)

# Counts of up to seven digits, and a lift of over a million.
save([["a", "b"]] * 1_000_000 + [["a"], ["c", "d"]], copies=2)
for options in ["", "--sets", "--sort gain"]:
    check(f"-m 1 {options}")

# Millions of rows take about as long as the table.
save(random.sample(list(names.values()), 12) for _ in range(3000))
for options in ["-m 1", "-m 1 --sets"]:
    usual = min(processor_seconds(options) for _ in range(3))
    as_csv = min(processor_seconds(f"{options} --csv") for _ in range(3))
    with open("out", "rb") as file:
        rows = sum(1 for _ in file) - 1
    print(f"{options}: {rows:,} rows in {as_csv:.2f} s of processor time, against {usual:.2f} s")
    assert rows > 2_000_000 and as_csv < 2 * usual, options

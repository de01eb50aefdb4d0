#!/usr/bin/env python3
"""A pile that's cut into files gives the report of one file, about as quickly."""
import os
import random
import resource

from piles import save, shop
from program import run, timed


def run_on(names, piped="", most_open=1024):
    def limit():
        resource.setrlimit(resource.RLIMIT_NOFILE, (most_open, most_open))

    return run(f"-m 2000 {' '.join(names)}", piped=piped, preexec_fn=limit)


random.seed(6)
lines = [",".join(receipt) for receipt in shop(20_000, 20_000)]

# A day may be empty, or be read in one piece or in several. Half don't end their last line.
days = [random.choices(lines, k=random.choice([0, 10, 2000, 10_000])) for _ in range(365)]
texts = ["\n".join(day) + random.choice(["", "\n"]) for day in days]
names = [f"day{number}" for number in range(365)]
for name, text in zip(names, texts):
    save(name, text)
save("year", "\n".join(texts))

expected = run_on(["year"])
assert expected.exit_code == 0 and "suggest" in expected.stdout, expected
assert run_on(names) == expected
assert run_on(names, most_open=32) == expected
assert run_on(names[:100] + ["-"] + names[200:], piped="\n".join(texts[100:200])) == expected

_, one = timed(lambda: run_on(["year"]), tries=5)
_, many = timed(lambda: run_on(names), tries=5)
print(f"{many:.2f} s of processor time for 365 files, against {one:.2f} s for one")
assert many < 2 * one, "many files took too long"

# The first fault is at the end of a long file, so cores may well meet the later ones first.
first = next(number for number in range(200, 300) if len(days[number]) == 10_000)
save(names[first], "\n".join(days[first]) + '\ntea,"large')
save(names[first + 1], 'pizza 12",cola\n')
os.remove(names[first + 2])
assert run_on(names) == (2, "", f"together: \"day{first}\": line 10001: a quote isn't closed\n")

# Nothing waits for a pipe that comes after a fault.
os.mkfifo("pipe")
assert run_on([names[first], "pipe"]) == run_on(names)

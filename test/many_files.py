#!/usr/bin/env python3
"""A pile that's cut into files gives the report of one file, about as quickly."""
import os
import random
import resource
import subprocess

from plain import shop


def run(names, piped="", most_open=1024):
    def limit():
        resource.setrlimit(resource.RLIMIT_NOFILE, (most_open, most_open))

    command = [os.environ["PROGRAM"], "-m", "2000", *names]
    done = subprocess.run(command, input=piped, capture_output=True, text=True, preexec_fn=limit)
    return done.returncode, done.stdout, done.stderr


def processor_seconds(names):
    before = sum(resource.getrusage(resource.RUSAGE_CHILDREN)[:2])
    run(names)
    return sum(resource.getrusage(resource.RUSAGE_CHILDREN)[:2]) - before


def save(name, text, mode="w"):
    with open(name, mode) as file:
        file.write(text)


random.seed(6)
lines = [",".join(receipt) for receipt in shop(20_000, 20_000)]

# A day may be empty, or be read in one piece or in several. Half don't end their last line.
days = [random.choices(lines, k=random.choice([0, 10, 2000, 10_000])) for _ in range(365)]
texts = ["\n".join(day) + random.choice(["", "\n"]) for day in days]
names = [f"day{number}" for number in range(365)]
for name, text in zip(names, texts):
    save(name, text)
save("year", "\n".join(texts))

expected = run(["year"])
assert expected[0] == 0 and "suggest" in expected[1], expected
assert run(names) == expected
assert run(names, most_open=32) == expected
assert run(names[:100] + ["-"] + names[200:], piped="\n".join(texts[100:200])) == expected

one, many = (min(processor_seconds(files) for _ in range(5)) for files in (["year"], names))
print(f"{many:.2f} s of processor time for 365 files, against {one:.2f} s for one")
assert many < 2 * one, "many files took too long"

# The first fault is at the end of a long file, so cores may well meet the later ones first.
first = next(number for number in range(200, 300) if len(days[number]) == 10_000)
save(names[first], "\n".join(days[first]) + '\ntea,"large')
save(names[first + 1], 'pizza 12",cola\n')
os.remove(names[first + 2])
assert run(names) == (2, "", f"together: \"day{first}\": line 10001: a quote isn't closed\n")

# Nothing waits for a pipe that comes after a fault.
os.mkfifo("pipe")
assert run([names[first], "pipe"]) == run(names)

"""Helpers for the scripts: they start the built program, $PROGRAM, and time it."""
import os
import resource
import subprocess
from collections import namedtuple

Outcome = namedtuple("Outcome", "exit_code stdout stderr")


def start(options, cores=None, **settings):
    """Returns the running program. It uses every core by default, and `settings` are Popen's."""
    env = {**os.environ, "STET_CORES": str(cores)} if cores else None
    pipes = dict.fromkeys(["stdin", "stdout", "stderr"], subprocess.PIPE)
    return subprocess.Popen([os.environ["PROGRAM"], *options.split()], env=env, **pipes | settings)


def run(options, cores=None, piped="", **settings):
    """Runs the program to its end, with the text `piped` as its standard input."""
    with start(options, cores, **settings) as process:
        stdout, stderr = process.communicate(piped.encode())
    return Outcome(process.returncode, (stdout or b"").decode(), stderr.decode())


def report(options, cores=None, is_complete=True, **settings):
    """Returns what a run prints. That and its exit code both have to say whether it's complete."""
    exit_code, stdout, stderr = run(options, cores, **settings)
    assert exit_code == (0 if is_complete else 1), (options, exit_code, stderr)
    assert stdout.startswith("INCOMPLETE") != is_complete, (options, stdout[:200])
    return stdout


def timed(action, tries=1):
    """Returns the action's last result, and the processor time of the programs that it ran. That's
    the least of so many tries, since other scripts share the processor."""

    def used():
        return sum(resource.getrusage(resource.RUSAGE_CHILDREN)[:2])

    times = []
    for _ in range(tries):
        before = used()
        result = action()
        times.append(used() - before)
    return result, min(times)

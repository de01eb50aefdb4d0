#!/usr/bin/env python3
"""Each of README.md's examples prints just what it shows, when it's run from the project's top."""
import re
import textwrap
from pathlib import Path

from program import report

TOP = Path(__file__).resolve().parent.parent
README = (TOP / "README.md").read_text()

examples = re.findall(r"^    \$ out/together (.*)\n((?:    (?!\$).*\n|\n)*)", README, re.MULTILINE)
assert len(examples) == README.count("$ out/together") > 0
for options, shown in examples:
    assert report(options, cwd=TOP) == textwrap.dedent(shown).rstrip() + "\n", options

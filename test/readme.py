#!/usr/bin/env python3
"""Checks that README.md's examples and instructions work in another project.

Each `stet` block there is a whole program, and the `text` block that follows it is what it prints.
"""

import re
import sys
from pathlib import Path

from importer import new_project

README = Path("README.md").read_text()


def examples_in(text):
    """Returns each program, with what it prints."""
    examples = re.findall(r"^```stet\n(.*?)^```\n.*?^```text\n(.*?)^```$", text, re.S | re.M)
    if not examples or len(examples) != text.count("```stet"):
        sys.exit("failed: each example in README.md should be followed by what it prints")
    return examples


def check_the_loop_ends(project, code):
    """README.md says which loop `stet add` mentions, and how to confirm that it ends."""
    project.write_main("must terminate\n" + code)
    lines = project.run("stet check -v").stdout.splitlines()
    files = [line.split(":")[0] for line in lines if "show that this ends" in line]
    if files != ["deps/flight.ticksort/src/sort.stet"]:
        sys.exit(f"failed: the loops that are left to the prover are in {files}")
    project.run("stet prove")


with new_project() as project:
    for code, printed in examples_in(README):
        project.write_main(code)
        project.run("stet run", prints=printed)

    getting_started = README.split("\n## Getting started\n")[1].split("\n## ")[0]
    for code, printed in examples_in(getting_started):
        project.write_main(code)
        project.run("stet release")
        project.run("out/main", prints=printed)
        check_the_loop_ends(project, code)

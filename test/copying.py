#!/usr/bin/env python3
"""Checks that a program that copies a table doesn't compile, in a project that adds the package."""

import re
import subprocess
import sys
import tempfile
from pathlib import Path

# What stet reports where it would have had to copy. Any other error is a slip in this file.
COPY_ERRORS = {"use-after-move", "borrow-conflict"}

DECLARATIONS = """\
import flight/ticksort { Limits, Row, Table }

type Craft { table: Table<Int, Int> }
"""

MAKE_TABLE = [
    "limits = Limits { slots: 100, waiting: 8, allowance: 50 }",
    "var table = Table.new(limits, blank: Row { slot: 0, key: 0, value: 0 })",
]
PUT = "submit(:put(Row { slot: 0, key: 30, value: 7 }))"

# Each of these would give a change to only one of two tables.
SLIPS = [
    ["var craft = Craft { table }", f"table.{PUT}", "_ = craft.table.start()"],
    ["var many = [table, table]", f"many[0].{PUT}"],
    [
        "var craft = Craft { table }",
        "spare = craft",
        f"craft.table.{PUT}",
        'Console.print("{spare.table.is_round_due()}")',
    ],
]


def function(signature, lines):
    return f"\nfn {signature} {{\n" + "".join(f"  {line}\n" for line in lines) + "}\n"


def check(app, code):
    """Returns how `stet check` ends for a program with this code."""
    (app / "src/main.stet").write_text(DECLARATIONS + code)
    return subprocess.run(["stet", "check"], cwd=app, text=True, capture_output=True)


def is_refused(app, code):
    checked = check(app, code)
    errors = set(re.findall(r": error: ([a-z-]+):", checked.stderr))
    if checked.returncode == 1 and errors and errors <= COPY_ERRORS:
        return True
    print(f"failed: this should be refused for copying a table:{code}{checked.stderr}")
    return False


with tempfile.TemporaryDirectory() as folder:
    app = Path(folder) / "app"
    subprocess.run(["stet", "new", app, "tool", "empty"], check=True)
    subprocess.run(["stet", "add", Path.cwd(), "flight/ticksort"], cwd=app, check=True)

    programs = [function("main()", MAKE_TABLE + slip) for slip in SLIPS]
    refused = sum(is_refused(app, program) for program in programs)
    if refused < len(programs):
        sys.exit(f"failed: only {refused} of {len(programs)} copies were refused")

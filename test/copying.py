#!/usr/bin/env python3
"""Checks that a program that copies a table doesn't compile, in a project that adds the package."""

import itertools
import re
import sys

from importer import new_project

# What stet reports where it would have had to copy. Any other error is a slip in this file.
COPY_ERRORS = {"use-after-move", "borrow-conflict", "move-borrowed", "take-needed", "unmet-trait"}

DECLARATIONS = """\
import flight/ticksort { Change, Limits, Progress, Row, Table, Work }

type Craft { table: Table<Int, Int> }
type Record<T: Owned> { held: T }
type Variant<T: Owned> = empty | holding(T)

fn need_copy<T: Copy>(_value: T) {}
"""

MAKE_TABLE = [
    "limits = Limits { slots: 100, waiting: 8, allowance: 50 }",
    "var table = Table.new(limits, blank: Row { slot: 0, key: 0, value: 0 })",
]
PUT = "submit(:put(Row { slot: 0, key: 30, value: 7 }))"

# Each of these would give a change to only one of two tables.
SLIPS = [
    ["var craft = Craft { table }", f"table.{PUT}", "_ = craft.table.start()"],
    ["var many = [table, table]", f"many[0].{PUT}"],
    [
        "var craft = Craft { table }",
        "spare = craft",
        f"craft.table.{PUT}",
        'Console.print("{spare.table.is_round_due()}")',
    ],
]

# Every way is tried on every holder. `T` is what's held, and `H` is its holder.
HOLDERS = [
    "T",
    "T?",
    "(Int, T)",
    "[T; 2]",
    "Record<T>",
    "Variant<T>",
    "List<T>",
    "Box<T>",
    "Map<Int, T>",
    "List<Record<T?>>",
]
WAYS = [
    # Stored, and then used again.
    ("(take held: H) -> (H, H)", ["var first = held", "(first, held)"]),
    # Stored by a function that only borrows it.
    ("(held: H) -> H", ["held"]),
    # Used after its place has changed.
    ("(edit held: H, take other: H) -> H", ["before = held", "held = other", "before"]),
    # Copied on purpose.
    ("(held: H) -> H", ["copy held"]),
    # Given to generic code that may copy it, such as `List.filled`.
    ("(held: H)", ["need_copy(held)"]),
]

TABLES = ["Table<Int, Int>", "Table<(u8, Int), ()>"]
ORDINARY = ["Row<Int, Int>", "List<Row<Int, Int>>", "Change<Int, Int>", "Limits", "Work", "Progress"]


def function(signature, lines):
    return f"\nfn {signature} {{\n" + "".join(f"  {line}\n" for line in lines) + "}\n"


def copies_of(types):
    """Returns a function for each way to copy each holder of these types."""
    cases = itertools.product(types, HOLDERS, WAYS)
    return [
        function(f"copy_{n}" + signature.replace("H", holder.replace("T", held)), lines)
        for n, (held, holder, (signature, lines)) in enumerate(cases)
    ]


def check(project, code):
    """Returns how `stet check` ends for a program with this code."""
    project.write_main(DECLARATIONS + code)
    return project.attempt("stet check")


def is_refused(project, code):
    checked = check(project, code)
    errors = set(re.findall(r": error: ([a-z-]+):", checked.stderr))
    if checked.returncode == 1 and errors and errors <= COPY_ERRORS:
        return True
    print(f"failed: this should be refused for copying a table:{code}{checked.stderr}")
    return False


with new_project() as project:
    # The same code compiles for the package's other types, so only the table can be at fault.
    empty_main = function("main()", [])
    checked = check(project, "".join(copies_of(ORDINARY)) + empty_main)
    if checked.returncode != 0:
        sys.exit(f"failed: only a table should refuse to be copied\n{checked.stderr}")

    programs = [function("main()", MAKE_TABLE + slip) for slip in SLIPS]
    programs += [code + empty_main for code in copies_of(TABLES)]
    refused = sum(is_refused(project, program) for program in programs)
    if refused < len(programs):
        sys.exit(f"failed: only {refused} of {len(programs)} copies were refused")

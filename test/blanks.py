#!/usr/bin/env python3
"""Checks that no blank row lets a table's memory grow, in any kind of native build.

The rows are so large that one copy on the stack would show. The programs are written out, in a
project that adds the package, since what the compiler can see of a blank decides which of its bytes
are written. Each case gets a new process.
"""

import sys

from importer import as_importer, new_project, skip_unless_memory_can_be_measured

BLOCK = "[0; 300_000]"

# The types of key and value, the fields of an empty row, and those of a full one whose key is N.
KINDS = {
    "optional": ("Int, Block?", "key: 0, value: none", f"key: N, value: some({BLOCK})"),
    "variant": ("Int, Reading", "key: 0, value: :missing", f"key: N, value: :picture({BLOCK})"),
    "nested": (
        "Int, (Parcel?, [Block?; 2])",
        "key: 0, value: (some(Parcel { reading: :count(1) }), [none, none])",
        f"key: N, value: (some(Parcel {{ reading: :picture({BLOCK}) }}), [some({BLOCK}); 2])",
    ),
    "wide_key": ("(Block, Int), ()", f"key: ({BLOCK}, 0), value: ()", f"key: ({BLOCK}, N), value: ()"),
}

DECLARATIONS = """\
import flight/ticksort { Change, Limits, Row, Table }
import ./measure { check_growth, data_kb }

type Block = [u8; 300_000]
type Reading = missing | count(Int) | picture(Block)
type Parcel { reading: Reading }

const limits = Limits { slots: 8, waiting: 1, allowance: 2 }

// Puts rows at once and through both places of the list, and runs and cancels both kinds of round.
fn use_table<K: Plain + Ordered + Key, V: Plain>(
  take table: Table<K, V>,
  first: Change<K, V>,
  second: Change<K, V>,
) {
  kb_when_made = data_kb()
  table.submit(first)
  for round in 0..6 {
    _ = if round < 3 { table.start() } else { table.start_update() }
    if round % 3 == 0 {
      _ = table.cancel()
    } else {
      table.submit(second)
      while table.tick() == :working {}
    }
  }

  check_growth(data_kb() - kb_when_made, slack_kb: 64)
  if not table.progress.is_update { panic("the last round should be an update") }
  if table.rows().map(row => row.slot) != [1, 0] { panic("the order is wrong") }
}
"""

# The puts are constants so that the program makes no copy of a row itself.
CASE = """
const {name}_first: Change<{types}> = :put(Row {{ slot: 0, {first} }})
const {name}_second: Change<{types}> = :put(Row {{ slot: 1, {second} }})

fn make_{name}() -> Table<{types}> {{ Table.new(limits, Row<{types}> {{ slot: 0, {blank} }}) }}
"""


def program(is_blank_full):
    """Returns a program whose argument names the kind of row to use."""
    code, arms = DECLARATIONS, ""
    for name, (types, empty, full) in KINDS.items():
        first, second = full.replace("N", "1"), full.replace("N", "0")
        blank = second if is_blank_full else empty
        code += CASE.format(name=name, types=types, first=first, second=second, blank=blank)
        arms += f'    ["{name}"] => use_table(make_{name}(), {name}_first, {name}_second)\n'
    arms += '    else => panic("name one kind of row")\n'
    return code + "\nfn main() {\n  match Env.args() {\n" + arms + "  }\n}\n"


def failures(project, title, code, cases):
    """Builds the program in each way, and returns how many of its runs fail."""
    project.write_measuring_main(code)
    count = 0
    for build in ("stet build --dev -o out/main", "stet build -o out/main", "stet release"):
        project.run(build)
        for case in cases:
            ended = project.attempt(f"out/main {case}")
            if ended.returncode != 0:
                print(f"failed: {title} {case} after `{build}`\n{ended.stderr}", flush=True)
                count += 1
    return count


skip_unless_memory_can_be_measured()
with new_project() as project:
    sample = as_importer("tests/memory/huge_rows.stet")
    count = failures(project, "an empty blank,", program(is_blank_full=False), KINDS)
    count += failures(project, "a full blank,", program(is_blank_full=True), KINDS)
    count += failures(project, "huge_rows.stet", sample, ["full_blank", "empty_blank"])
    if count > 0:
        sys.exit(f"failed: {count} runs")

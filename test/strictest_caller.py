#!/usr/bin/env python3
"""Checks that another project can be released under the strictest rules.

It makes every public call, with types that no program in this folder uses.
"""

from importer import new_project

PROGRAM = """\
must not panic
must terminate
must be proved

import flight/ticksort { Change, Limits, Row, Table }

data Deadline { is_routine: Bool, day: i16, code: [Char; 2] }

Deadline is Ordered

type Reading = missing | volts(F32) | counts(u64, u64)

// Returns why the change was refused, if it was.
fn frame<K: Plain + Ordered + Key, V: Plain>(
  edit table: Table<K, V>,
  change: Change<K, V>,
) -> Str? {
  from constants
  claim never allocates
  claim never frees

  _ = (table.rows().size, table.waiting_count(), table.next_round(), table.progress.percent())
  _ = (table.limits.worst_case(), table.limits.work_for(rows: 1, changes: 1), change.slot())
  _ = (table.next_update(), table.limits.update_work_for(rows: 1, changes: 1), table.free_places())
  table.submit(change) catch refusal {
    _ = table.cancel()
    return refusal.name
  }

  if table.is_round_due() {
    _ = (if table.rows().is_empty() { table.start() } else { table.start_update() }) catch _ {}
  }

  _ = table.tick()
  none
}

fn fly<K: Plain + Ordered + Key, V: Plain>(first: K, second: K, value: V) {
  blank = Row { slot: 0, key: first, value }
  var table = Table.new(Limits { slots: 3, waiting: 30, allowance: 2 }, blank)
  for slot, key in [first, first, second, second] {
    if frame(edit table, :put(Row { slot, key, value })) is some(why) { Console.print(why) }
  }

  for _ in 0..20 { _ = frame(edit table, :remove(1)) }
  Console.print("{table.rows().map(row => row.slot)}")
}

fn main() {
  routine = Deadline { is_routine: true, day: -1, code: ['a', 'b'] }
  fly(routine, Deadline { ..routine, is_routine: false }, Reading.volts(0.5))
  fly(u64(0), u64.max_value(), ())
}
"""

with new_project() as project:
    project.write_main(PROGRAM)
    project.run("stet release")
    project.run("out/main", prints="no_such_slot\n[2, 0]\nno_such_slot\n[0, 2]\n")

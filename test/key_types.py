#!/usr/bin/env python3
"""Checks that another project can be released with each shape of key that README.md allows.

A release proves the sort again for its own keys, and that's harder for some than for others.
"""

from importer import new_project

PROGRAM = """\
import flight/ticksort { Limits, Row, Table }

data Ticket { code: [Int; 3], day: i16 }

Ticket is Ordered

fn sort_with<K: Plain + Ordered + Key>(key: K) {
  row = Row { slot: 0, key, value: () }
  var table = Table.new(Limits { slots: 30, waiting: 1, allowance: 1 }, blank: row)
  table.submit(:put(row))
  for _ in 0..table.start_update().ticks { _ = table.tick() }
  if table.rows().size != 1 { panic("readers should see the row") }
}

// Arrays, tuples and records are each nested in others, and come both first and last.
fn main() {
  ticket = Ticket { code: [0; 3], day: 0 }
  sort_with(([0; 4], 0))
  sort_with(ticket)
  sort_with([[0; 2]; 3])
  sort_with([(0, 'a'); 3])
  sort_with([ticket; 2])
  sort_with((['a'; 2], (true, [u64(0); 2]), ticket))
}
"""

with new_project() as project:
    project.write_main(PROGRAM)
    project.run("stet release")
    project.run("out/main")

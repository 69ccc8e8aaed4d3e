// Sorts a full table of a million rows twice, while changes fill the waiting list.

import random
import ticksort { Limits, Row, Table }

const limits = Limits { slots: 1_000_000, waiting: 10_000, allowance: 999 }

fn main() {
  var rng = random.new(1), table = Table.new(limits, Row { slot: 0, key: 0, value: () })
  var rows = List.filled_by(limits.slots, slot => Row { slot, key: rng.below(5000), value: () })
  for row in rows { table.submit(:put(row)) }

  for _ in 0..2 {
    expected = rows.sorted_by(row => row.key)
    announced = table.start()
    var ticks = 1, accepted = 0
    while table.tick() == :working {
      ticks += 1
      row = Row { slot: rng.below(limits.slots), key: rng.below(5000), value: () }
      table.submit(:put(row)) catch :waiting_list_is_full { continue }
      rows[row.slot] = row
      accepted += 1
    }

    if ticks != announced.ticks { panic("a full table should take just the announced ticks") }
    if accepted != limits.waiting { panic("the waiting list should have filled exactly") }
    if table.rows() != expected { panic("the order is wrong") }
  }

  if table.progress.used != limits.worst_case() { panic("the second round is the worst case") }
}

// Sorts a full table of a million rows twice, while changes fill the waiting list. Then works
// that list in with an update, and then as many changes as an update can take. Last, it cancels
// rounds of both kinds, with the list as full as it can get.

import random
import ticksort { Limits, Row, Table }

const limits = Limits { slots: 1_000_000, waiting: 10_000, allowance: 999 }

fn main() {
  var rng = random.new(1), table = Table.new(limits, Row { slot: 0, key: 0, value: () })
  var rows = List.filled_by(limits.slots, slot => Row { slot, key: rng.below(5000), value: () })
  for row in rows { table.submit(:put(row)) }

  for _ in 0..2 {
    expected = rows.sorted_by(row => row.key)
    announced = table.start()
    var ticks = 1, accepted = 0
    while table.tick() == :working {
      ticks += 1
      row = Row { slot: rng.below(limits.slots), key: rng.below(5000), value: () }
      table.submit(:put(row)) catch :waiting_list_is_full { continue }
      rows[row.slot] = row
      accepted += 1
    }

    if ticks != announced.ticks { panic("a full table should take just the announced ticks") }
    if accepted != limits.waiting { panic("the waiting list should have filled exactly") }
    if table.rows() != expected { panic("the order is wrong") }
  }

  if table.progress.used != limits.work_for(limits.slots, limits.waiting) {
    panic("the second round has a full table and a full list")
  }

  // With one more than 833,333 changes, an ordinary round would start instead.
  for changes in [0, 833_333] {
    for slot in reverse 0..changes {
      rows[slot].key = rng.below(5000)
      table.submit(:put(rows[slot]))
    }

    announced = table.start_update()
    while table.tick() == :working {}
    if not table.progress.is_update { panic("this should have been an update") }
    if table.progress.used.ticks > announced.ticks { panic("the update took too long") }
    if table.rows() != rows.sorted_by(row => row.key) { panic("the updated order is wrong") }
  }

  // The first cancel gives back no changes, and the second a whole list.
  for first in [0, limits.waiting] {
    _ = table.start()
    for slot in first..first + limits.waiting {
      rows[slot].key = rng.below(5000)
      table.submit(:put(rows[slot]))
    }

    if not table.cancel() { panic("the round should have been canceled") }
  }

  if table.next_round() != limits.worst_case() { panic("this is the worst case") }

  for _ in 1..table.start_update().ticks { _ = table.tick() }
  if not table.cancel() { panic("the update should have had a tick left") }
  for _ in 0..table.start_update().ticks { _ = table.tick() }
  if not table.progress.is_update { panic("an update should be able to follow a cancel") }
  if table.rows() != rows.sorted_by(row => row.key) { panic("a cancel lost a change") }
}

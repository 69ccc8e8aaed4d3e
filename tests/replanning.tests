// Putting a large new plan in a busy table, as README.md describes.

import ticksort { Limits, Work }
import ./helpers { TestTable, finish_round, new_table, put, put_rows, run_round, slots, tick_times }

const rising: List<Size> = List.filled_by(4000, slot => Size(slot))

// A queue with 4,000 rows in rising order, whose round was canceled while one change was waiting.
fn canceled_queue() -> TestTable {
  var table = new_table(Limits { slots: 4096, waiting: 64, allowance: 200 })
  for slot in rising { table.submit(put(slot, slot)) }
  run_round(edit table)
  _ = table.start()
  tick_times(edit table, 1)
  table.submit(put(0, 7))
  expect table.cancel()
  table
}

// Offers rows with falling keys, and expects just the first ones to find room.
fn offer_plan(edit table: TestTable, offered: Size, accepted: Size) {
  put_rows(edit table, accepted)
  for slot in accepted..offered {
    expect table.submit(put(slot, -slot)) fails :waiting_list_is_full
  }
}

test "a new plan overflows the list if even one change is waiting at the cancel" {
  var table = canceled_queue()
  offer_plan(edit table, offered: 4000, accepted: 63)
}

test "starting, ticking and canceling once more empties the list, so a whole plan is accepted" {
  var table = canceled_queue()
  expect table.start() == Work { steps: 52_109, ticks: 261 }
  tick_times(edit table, 1)
  expect table.cancel() and table.waiting_count() == 0 and table.free_places() == 64

  offer_plan(edit table, offered: 4000, accepted: 4000)
  expect table.waiting_count() == 0 and slots(table) == rising

  needed = Work { steps: 52_096, ticks: 261 }
  expect table.start() == needed
  expect finish_round(edit table) == needed.ticks and table.progress.used == needed
  expect slots(table) == rising.reversed()
}

test "emptying the list takes enough ticks to apply every waiting change" {
  (ticks, left_waiting, accepted) = each((2, 2, 6), (3, 0, 20))
  var table = new_table(Limits { slots: 100, waiting: 8, allowance: 3 })
  _ = table.start()
  put_rows(edit table, 8)
  expect table.cancel()

  expect table.start() == Work { steps: 132, ticks: 44 }
  tick_times(edit table, ticks)
  expect table.cancel() and table.waiting_count() == left_waiting
  offer_plan(edit table, offered: 20, accepted)
}

// The formulas for a round's work, and the progress that it reports.

import ticksort { Limits, Work }
import ./helpers { finish_round, new_table, put, put_rows }

test "an ordinary round's work is known from the limits alone" {
  limits = Limits { slots: 1000, waiting: 16, allowance: 100 }
  expect limits.work_for(rows: 8, changes: 0) == Work { steps: 1024, ticks: 11 }
}

test "an update's work is known from the limits alone, and the slots play no part" {
  limits = Limits { slots: each(1, 100, 1_000_000), waiting: 8, allowance: 10 }
  expect limits.update_work_for(rows: 0, changes: 0) == Work { steps: 1, ticks: 1 }
  expect limits.update_work_for(rows: 4, changes: 1) == Work { steps: 9, ticks: 1 }
  expect limits.update_work_for(rows: 100, changes: 64) == Work { steps: 741, ticks: 75 }
  expect limits.update_work_for(rows: 100, changes: 65) == Work { steps: 816, ticks: 82 }
  expect limits.update_work_for(rows: 0, changes: 100) == Work { steps: 1101, ticks: 111 }
}

test "the largest update doesn't overflow" {
  limits = Limits { slots: 1 << 56, waiting: 1 << 56, allowance: 1 }
  expect limits.update_work_for(rows: 1 << 56, changes: 1 << 56).ticks == (61 << 56) + 1
}

test "a full table with a full waiting list needs exactly the work for that size" {
  limits = Limits { slots: each(1, 2, 7, 16, 17), waiting: 3, allowance: each(1, 2, 5, 500) }
  var table = new_table(limits)
  put_rows(edit table, limits.slots)
  _ = table.start()
  for key in 0..3 { table.submit(put(0, key)) }
  _ = finish_round(edit table)

  needed = limits.work_for(limits.slots, limits.waiting)
  expect table.next_round() == needed and table.start() == needed
  expect finish_round(edit table) == needed.ticks and table.progress.used == needed
}

test "progress rises by the allowance on each tick" {
  var table = new_table(Limits { slots: 4, waiting: 0, allowance: 5 })
  put_rows(edit table, 4)
  expect table.start() == Work { steps: 12, ticks: 3 } and table.progress.percent() == 0
  expect table.tick() == :working and table.progress.percent() == 41
  expect table.tick() == :working and table.progress.used == Work { steps: 10, ticks: 2 }
  expect table.tick() == :finished and table.progress.percent() == 100
}

test "a round finishes early if its changes added no rows" {
  var table = new_table(Limits { slots: 4, waiting: 2, allowance: 1 })
  _ = table.start()
  table.submit(:remove(0))
  table.submit(:remove(1))
  _ = finish_round(edit table)
  expect table.start().ticks == 8 and finish_round(edit table) == 6
  expect table.progress.percent() == 100
}

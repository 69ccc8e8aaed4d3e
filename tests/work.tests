import ticksort { Limits, Work }
import ./helpers { finish_round, new_table, put, run_round }

test "the worst case is known from the limits alone" {
  // That's 32 changes, 1,000 slots and ten passes over 1,000 rows.
  limits = Limits { slots: 1000, waiting: 16, allowance: 100 }
  expect limits.worst_case() == Work { steps: 11_032, ticks: 111 }
  expect limits.work_for(rows: 8, changes: 0) == Work { steps: 1024, ticks: 11 }
  expect Limits { slots: 1, waiting: 0, allowance: 1 }.worst_case() == Work { steps: 1, ticks: 1 }
  small = Limits { slots: 100, waiting: 8, allowance: 10 }
  expect small.worst_case() == Work { steps: 816, ticks: 82 }
  queue = Limits { slots: 4096, waiting: 64, allowance: 200 }
  expect queue.worst_case() == Work { steps: 53_376, ticks: 267 }
}

test "an update's work is known from the limits alone, and the slots play no part" {
  limits = Limits { slots: each(1, 100, 1_000_000), waiting: 8, allowance: 10 }
  expect limits.update_work_for(rows: 0, changes: 0) == Work { steps: 1, ticks: 1 }
  expect limits.update_work_for(rows: 4, changes: 1) == Work { steps: 9, ticks: 1 }
  expect limits.update_work_for(rows: 100, changes: 64) == Work { steps: 741, ticks: 75 }
  expect limits.update_work_for(rows: 100, changes: 65) == Work { steps: 816, ticks: 82 }
  expect limits.update_work_for(rows: 0, changes: 100) == Work { steps: 1101, ticks: 111 }
}

test "the largest limits don't overflow" {
  limits = Limits { slots: 1 << 56, waiting: 1 << 56, allowance: 1 }
  expect limits.worst_case() == Work { steps: 59 << 56, ticks: 59 << 56 }
  expect limits.update_work_for(rows: 1 << 56, changes: 1 << 56).ticks == (61 << 56) + 1
}

test "a full table with a full waiting list needs exactly the work for that size" {
  limits = Limits { slots: each(1, 2, 7, 16, 17), waiting: 3, allowance: each(1, 2, 5, 500) }
  var table = new_table(limits)
  for slot in 0..limits.slots { table.submit(put(slot, -slot)) }
  _ = table.start()
  for key in 0..3 { table.submit(put(0, key)) }
  _ = finish_round(edit table)

  needed = limits.work_for(limits.slots, limits.waiting)
  expect table.next_round() == needed and table.start() == needed
  expect finish_round(edit table) == needed.ticks and table.progress.used == needed
}

test "progress rises by the allowance on each tick" {
  var table = new_table(Limits { slots: 4, waiting: 0, allowance: 5 })
  for slot in 0..4 { table.submit(put(slot, -slot)) }
  expect table.start() == Work { steps: 12, ticks: 3 } and table.progress.percent() == 0
  expect table.tick() == :working and table.progress.percent() == 41
  expect table.tick() == :working and table.progress.used == Work { steps: 10, ticks: 2 }
  expect table.tick() == :finished and table.progress.percent() == 100
}

test "a round finishes early if its changes added no rows" {
  var table = new_table(Limits { slots: 4, waiting: 2, allowance: 1 })
  _ = table.start()
  table.submit(:remove(0))
  table.submit(:remove(1))
  _ = finish_round(edit table)
  expect table.start().ticks == 8 and finish_round(edit table) == 6
  expect table.progress.percent() == 100
}

test "a round is due when there are changes that no round has taken" {
  var table = new_table(Limits { slots: 2, waiting: 1, allowance: 1 })
  expect not table.is_round_due()
  table.submit(put(0, 1))
  expect table.is_round_due()
  _ = table.start()
  table.submit(put(1, 2))
  expect not table.is_round_due()
  _ = finish_round(edit table)
  expect table.is_round_due()
  run_round(edit table)
  expect not table.is_round_due()
}

import ticksort { Limits, Work }
import ./helpers { finish_round, new_table, put_rows }

test "a round that follows a cancel stays within the worst case" {
  limits = Limits { slots: 64, waiting: 64, allowance: 4 }
  var table = new_table(limits)
  put_rows(edit table, 64)
  _ = table.start()
  put_rows(edit table, 64)
  _ = finish_round(edit table)
  _ = table.start()
  expect table.tick() == :working
  put_rows(edit table, 64)
  expect table.cancel() and table.waiting_count() == 124

  needed = Work { steps: 572, ticks: 143 }
  expect table.start() == needed
  expect finish_round(edit table) <= limits.worst_case().ticks and table.progress.used == needed
  expect limits.worst_case() == Work { steps: 576, ticks: 144 }
}

test "a round that takes two full waiting lists needs exactly the worst case" {
  limits = Limits {
    slots: each(1, 2, 7, 16, 17, 100),
    waiting: 8,
    allowance: each(1, 2, 5, 10, 500),
  }

  var table = new_table(limits)
  put_rows(edit table, limits.slots)
  for _ in 0..2 {
    _ = table.start()
    put_rows(edit table, 8)
    expect table.cancel()
  }

  worst = limits.worst_case()
  expect table.next_round() == worst and table.start() == worst
  expect finish_round(edit table) == worst.ticks and table.progress.used == worst
}

// The worst case: its figures, and that rounds reach it but never exceed it.

import ticksort { Limits, Work }
import ./helpers { finish_round, new_table, overfill_list, put_rows }

test "the worst case is known from the limits alone" {
  // That's 32 changes, 1,000 slots and ten passes over 1,000 rows.
  limits = Limits { slots: 1000, waiting: 16, allowance: 100 }
  expect limits.worst_case() == Work { steps: 11_032, ticks: 111 }
  expect Limits { slots: 1, waiting: 0, allowance: 1 }.worst_case() == Work { steps: 1, ticks: 1 }
  expect Limits { slots: 4, waiting: 2, allowance: 1 }.worst_case() == Work { steps: 16, ticks: 16 }
  small = Limits { slots: 100, waiting: 8, allowance: 10 }
  expect small.worst_case() == Work { steps: 816, ticks: 82 }
  queue = Limits { slots: 4096, waiting: 64, allowance: 200 }
  expect queue.worst_case() == Work { steps: 53_376, ticks: 267 }
}

test "the largest limits don't overflow" {
  limits = Limits { slots: 1 << 56, waiting: 1 << 56, allowance: 1 }
  expect limits.worst_case() == Work { steps: 59 << 56, ticks: 59 << 56 }
}

test "a round that follows a cancel stays within the worst case" {
  limits = Limits { slots: 64, waiting: 64, allowance: 4 }
  var table = new_table(limits)
  put_rows(edit table, 64)
  _ = table.start()
  put_rows(edit table, 64)
  _ = finish_round(edit table)
  _ = table.start()
  expect table.tick() == :working
  put_rows(edit table, 64)
  expect table.cancel() and table.waiting_count() == 124

  needed = Work { steps: 572, ticks: 143 }
  expect table.start() == needed
  expect finish_round(edit table) <= limits.worst_case().ticks and table.progress.used == needed
  expect limits.worst_case() == Work { steps: 576, ticks: 144 }
}

test "a round that takes two full waiting lists needs exactly the worst case" {
  limits = Limits {
    slots: each(1, 2, 7, 16, 17, 100),
    waiting: 8,
    allowance: each(1, 2, 5, 10, 500),
  }

  var table = new_table(limits)
  put_rows(edit table, limits.slots)
  overfill_list(edit table)

  worst = limits.worst_case()
  expect table.next_round() == worst and table.start() == worst
  expect finish_round(edit table) == worst.ticks and table.progress.used == worst
}

// Ordinary rounds: when one is due, and what readers see.

import ticksort { Limits, Row, Table }
import ./helpers { finish_round, keys, new_table, put, run_round }

test "readers see the previous order until the round's last tick" {
  var table = new_table(Limits { slots: 5, waiting: 0, allowance: each(1..=20) })
  for slot, key in [30, 10, 20] { table.submit(put(slot, key)) }
  expect table.rows().is_empty()
  run_round(edit table)
  expect keys(table) == [10, 20, 30]

  table.submit(put(4, 15))
  table.submit(put(0, 5))
  table.submit(:remove(1))
  _ = table.start()
  while table.tick() == :working { expect keys(table) == [10, 20, 30] }
  expect keys(table) == [5, 15, 20]
}

test "equal keys are in the order of their slots, whichever came first" {
  var table = new_table(Limits { slots: 5, waiting: 0, allowance: 3 })
  for slot in [3, 0, 4, 1] { table.submit(put(slot, 7)) }
  run_round(edit table)
  expect table.rows().map(row => row.slot) == [0, 1, 3, 4]
}

test "a table can be emptied, and removing from an empty slot does nothing" {
  var table = new_table(Limits { slots: 1, waiting: 0, allowance: 1 })
  table.submit(put(0, 7))
  run_round(edit table)
  table.submit(:remove(0))
  table.submit(:remove(0))
  run_round(edit table)
  expect table.rows().is_empty()
}

test "a tick does nothing between rounds, and a round can't be started twice" {
  var table = new_table(Limits { slots: 2, waiting: 0, allowance: 1 })
  table.submit(put(0, 7))
  expect table.tick() == :idle and table.rows().is_empty()
  _ = table.start()
  expect table.tick() == :working
  expect table.start() fails :round_is_running
  expect finish_round(edit table) == 1 and table.tick() == :idle
}

test "a change to a slot that doesn't exist is refused" {
  var table = new_table(Limits { slots: 2, waiting: 0, allowance: 1 })
  expect table.submit(put(2, 7)) fails :no_such_slot
  expect table.submit(:remove(1 << 56)) fails :no_such_slot
}

test "a key can have several parts, and a value needn't have an order" {
  blank = Row { slot: 0, key: (u8(0), 0), value: 0.0 }
  var table = Table.new(Limits { slots: 3, waiting: 0, allowance: 100 }, blank)
  table.submit(:put(Row { slot: 0, key: (u8(2), Int.min_value()), value: 0.5 }))
  table.submit(:put(Row { slot: 1, key: (u8(1), Int.max_value()), value: 1.5 }))
  table.submit(:put(Row { slot: 2, key: (u8(1), Int.min_value()), value: 2.5 }))
  _ = table.start()
  expect table.tick() == :finished
  expect table.rows().map(row => row.value) == [2.5, 1.5, 0.5]
}

data Stamp { day: i8, path: [u8; 2] }

Stamp is Ordered

test "a key can be an ordered record, or hold an array" {
  stamps = [
    Stamp { day: 1, path: [0, 255] },
    Stamp { day: 1, path: [1, 0] },
    Stamp { day: -128, path: [9, 9] },
    Stamp { day: 1, path: [0, 255] },
  ]
  limits = Limits { slots: 4, waiting: 0, allowance: each(1, 100) }
  var table = Table.new(limits, blank: Row { slot: 0, key: stamps[0], value: () })
  for slot, key in stamps { table.submit(:put(Row { slot, key, value: () })) }
  _ = table.start()
  while table.tick() == :working {}
  expect table.rows().map(row => row.slot) == [2, 0, 3, 1]
}

test "a row that equals the blank is seen once it's put, and not before" {
  zeros = Row { slot: 0, key: 0, value: 0 }
  var table = Table.new(Limits { slots: 1, waiting: 0, allowance: 1 }, blank: zeros)
  expect table.rows().is_empty()
  run_round(edit table)
  expect table.progress.used.steps == 1 and table.rows().is_empty()

  table.submit(:put(zeros))
  run_round(edit table)
  expect table.progress.used.steps == 1 and table.rows() == [zeros]
}

test "a round is due when there are changes that no round has taken" {
  var table = new_table(Limits { slots: 2, waiting: 1, allowance: 1 })
  expect not table.is_round_due()
  table.submit(put(0, 1))
  expect table.is_round_due()
  _ = table.start()
  table.submit(put(1, 2))
  expect not table.is_round_due()
  _ = finish_round(edit table)
  expect table.is_round_due()
  run_round(edit table)
  expect not table.is_round_due()
}

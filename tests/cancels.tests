// Canceling a round, and the round that follows.

import ticksort { Limits, Progress, Work }
import ./helpers {
  TestTable, finish_round, keys, new_table, put, put_rows, run_round, slots, tick_times,
}

const limits = Limits { slots: 100, waiting: 8, allowance: 10 }
const ten_to_29: List<Size> = List.filled_by(20, at => Size(10 + at))

// Readers see slots 1, 2 and 0, with keys 10, 20 and 30.
fn three_sorted_rows() -> TestTable {
  var table = new_table(limits)
  for slot, key in [30, 10, 20] { table.submit(put(slot, key)) }
  run_round(edit table)
  table
}

test "a new table has nothing to cancel" {
  var table = new_table(limits)
  expect not table.cancel()
  expect not table.is_round_due() and not table.progress.is_canceled
}

test "progress keeps a canceled round's figures until the next one starts" {
  var table = new_table(limits)
  for slot, key in [30, 10, 20] { table.submit(put(slot, key)) }
  announced = Work { steps: 106, ticks: 11 }
  expect table.start() == announced
  tick_times(edit table, 4)
  expect table.cancel()
  canceled = Progress { is_canceled: true, used: Work { steps: 40, ticks: 4 }, announced }
  expect table.progress == canceled and table.progress.percent() == 37
  expect table.rows().is_empty() and table.tick() == :idle and table.is_round_due()
  expect not table.cancel() and table.progress == canceled

  expect table.start() == announced and table.progress == Progress { is_running: true, announced }
  _ = finish_round(edit table)
  expect slots(table) == [1, 2, 0]
  expect not table.cancel() and table.progress.percent() == 100 and not table.progress.is_canceled
}

test "after a cancel with nothing waiting, new changes don't wait" {
  var table = three_sorted_rows()
  _ = table.start()
  tick_times(edit table, 10)
  expect table.cancel() and table.progress.percent() == 94 and table.is_round_due()
  for slot in ten_to_29 { table.submit(put(slot, 100)) }
  expect table.waiting_count() == 0 and slots(table) == [1, 2, 0]
  expect table.start() == Work { steps: 215, ticks: 22 }
  _ = finish_round(edit table)
  expect slots(table) == [1, 2, 0] + ten_to_29
}

test "waiting changes go on waiting after a cancel, and new ones join them" {
  var table = three_sorted_rows()
  for slot in ten_to_29 { table.submit(put(slot, 100)) }
  run_round(edit table)

  expect table.start_update() == Work { steps: 24, ticks: 3 }
  tick_times(edit table, 1)
  table.submit(put(7, 5))
  expect table.cancel()
  expect table.progress.is_canceled and table.progress.is_update and table.progress.percent() == 41
  expect table.waiting_count() == 1
  table.submit(:remove(1))
  expect table.waiting_count() == 2
  expect table.start_update() == Work { steps: 34, ticks: 4 }
  _ = finish_round(edit table)
  expect slots(table) == [7, 2, 0] + ten_to_29
}

test "a round can be canceled after any number of steps" {
  var table = new_table(Limits { ..limits, slots: 8, allowance: 1 })
  put_rows(edit table, 8)
  for ticks in 0..32 {
    expect table.start() == Work { steps: 32, ticks: 32 }
    tick_times(edit table, ticks)
    expect table.cancel() and table.rows().is_empty()
  }

  _ = table.start()
  expect finish_round(edit table) == 32 and slots(table) == [7, 6, 5, 4, 3, 2, 1, 0]
}

fn start_either_kind(edit table: TestTable, is_update: Bool) {
  _ = if is_update { table.start_update() } else { table.start() }
  expect table.progress.is_update == is_update
}

test "wherever a round is canceled, a round of either kind then shows all of its changes" {
  var table = new_table(Limits { ..limits, slots: 50, allowance: 1 })
  for slot, key in [30, 10, 20] { table.submit(put(slot, key)) }
  _ = table.start()
  for change in [put(0, 1), :remove(1), put(49, 25), put(0, 5)] { table.submit(change) }
  _ = finish_round(edit table)

  (is_update, steps) = each((false, 60), (true, 18))
  start_either_kind(edit table, is_update)
  tick_times(edit table, each(0..steps))
  expect table.cancel() and keys(table) == [10, 20, 30]
  table.submit(put(49, 15))
  start_either_kind(edit table, is_update: each(false, true))
  _ = finish_round(edit table)
  expect slots(table) == [0, 49, 2] and keys(table) == [5, 15, 20]
}

test "a cancel can raise the forecast for an update to that of an ordinary round" {
  var table = new_table(limits)
  put_rows(edit table, 100)
  run_round(edit table)
  put_rows(edit table, 100)
  _ = table.start()
  expect table.next_update() == Work { steps: 101, ticks: 11 }

  ordinary = Work { steps: 800, ticks: 80 }
  expect table.cancel() and table.next_update() == ordinary
  expect table.start_update() == ordinary and not table.progress.is_update
}

test "after a cancel, an update counts a slot twice if it has changed and has a change waiting" {
  var table = three_sorted_rows()
  table.submit(put(0, 5))
  _ = table.start()
  table.submit(put(0, 15))
  expect table.cancel()

  expect table.start_update() == Work { steps: 14, ticks: 2 }
  expect table.tick() == :finished and table.progress.used == Work { steps: 8, ticks: 1 }
  expect slots(table) == [1, 0, 2] and keys(table) == [10, 15, 20]
}

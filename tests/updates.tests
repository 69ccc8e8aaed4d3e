// Updates: what they announce, and the orders that they give.

import random
import ticksort { Change, Limits, Row, Work }
import ./helpers { TestTable, finish_round, keys, new_table, put, put_rows, run_round, slots }

const limits = Limits { slots: 100, waiting: 8, allowance: 10 }

// Asks for an update, and expects the forecast and the announcement to be just this.
fn ask(edit table: TestTable, steps: Int, ticks: Int, is_update: Bool = true) {
  expect table.next_update() == Work { steps, ticks }
  expect table.start_update() == Work { steps, ticks }
  expect table.progress.is_running and table.progress.is_update == is_update
}

fn ask_and_finish(edit table: TestTable, steps: Int, ticks: Int, is_update: Bool = true) {
  ask(edit table, steps, ticks, is_update)
  expect finish_round(edit table) <= ticks and table.progress.used.steps <= steps
  expect table.progress.is_update == is_update
}

// A table whose first update has worked in these changes.
fn updated_table(changes: [Change<Int, Int>]) -> TestTable {
  var table = new_table(limits)
  for change in changes { table.submit(change) }
  _ = table.start_update()
  _ = finish_round(edit table)
  table
}

test "a table's first rounds can be updates" {
  var table = new_table(limits)
  ask(edit table, steps: 1, ticks: 1)
  expect table.tick() == :finished and table.rows().is_empty()

  for slot, key in [30, 10, 20] { table.submit(put(slot, key)) }
  expect table.next_round() == Work { steps: 106, ticks: 11 }
  ask_and_finish(edit table, steps: 19, ticks: 2)
  expect slots(table) == [1, 2, 0]
}

test "an update orders equal keys by slot, and shows nothing until its last tick" {
  var table = updated_table([put(0, 30), put(1, 10), put(2, 20)])
  for change in [put(5, 20), put(0, 20), :remove(1)] { table.submit(change) }
  ask(edit table, steps: 22, ticks: 3)
  expect slots(table) == [1, 2, 0]
  while table.tick() == :working { expect slots(table) == [1, 2, 0] }
  expect slots(table) == [0, 2, 5] and keys(table) == [20, 20, 20]
}

test "between rounds, each changed slot counts once" {
  var table = updated_table([put(0, 20), put(2, 20), put(5, 20)])
  for key in 1..=50 { table.submit(put(2, key)) }
  table.submit(:remove(9))
  expect table.submit(put(100, 1)) fails :no_such_slot
  ask_and_finish(edit table, steps: 14, ticks: 2)
  expect slots(table) == [0, 5, 2] and keys(table) == [20, 20, 50]
}

test "each waiting change counts, even if they share a slot" {
  var table = updated_table([put(0, 20), put(2, 50), put(5, 20)])
  ask(edit table, steps: 4, ticks: 1)
  expect table.start() fails :round_is_running
  expect table.start_update() fails :round_is_running
  for change in [put(7, 5), :remove(7), :remove(0), put(0, 60)] { table.submit(change) }
  for value in 1..=4 { table.submit(:put(Row { slot: 5, key: 15, value })) }
  expect table.submit(put(1, 1)) fails :waiting_list_is_full
  expect table.tick() == :finished and slots(table) == [0, 5, 2] and keys(table) == [20, 20, 50]

  ask_and_finish(edit table, steps: 60, ticks: 6)
  expect slots(table) == [5, 2, 0] and keys(table) == [15, 50, 60] and table.rows()[0].value == 4
}

test "updates and ordinary rounds can be mixed" {
  var table = updated_table([put(0, 60), put(2, 50), put(5, 15)])
  table.submit(put(9, 1))
  expect table.start() == Work { steps: 108, ticks: 11 } and not table.progress.is_update
  _ = finish_round(edit table)
  table.submit(:remove(2))
  ask_and_finish(edit table, steps: 9, ticks: 1)
  expect slots(table) == [9, 5, 0]
}

test "an ordinary round starts instead, unless an update would announce fewer steps" {
  var table = new_table(limits)
  put_rows(edit table, 100)
  ask_and_finish(edit table, steps: 800, ticks: 80, is_update: false)
  for slot in 0..64 { table.submit(put(slot, slot)) }
  ask_and_finish(edit table, steps: 741, ticks: 75)
  put_rows(edit table, 65)
  ask_and_finish(edit table, steps: 800, ticks: 80, is_update: false)

  var one_slot = new_table(Limits { ..limits, slots: 1 })
  ask_and_finish(edit one_slot, steps: 1, ticks: 1, is_update: false)
}

test "a busy queue refuses no change, and shows each one within 41 ticks" {
  set_time_limit(120s)
  frames_per_put = each(1, 2)
  var table = new_table(Limits { slots: 4096, waiting: 64, allowance: 200 }), rng = random.new(1)
  for slot in 0..4000 { table.submit(put(slot, rng.below(1000))) }
  run_round(edit table)

  // A put's value is its frame. Slots take turns, so each put can be seen before it's replaced.
  var unseen = List<Row<Int, Int>>(), most_waiting = 0, longest_unseen = 0
  for frame in 1..=20_000 {
    if frame % frames_per_put == 0 {
      row = Row { slot: frame * 7 % 4000, key: rng.below(1000), value: frame }
      table.submit(:put(row))
      unseen.push(row)
    }

    most_waiting = max(most_waiting, table.waiting_count())
    if table.is_round_due() { _ = table.start_update() }
    status = table.tick()
    if unseen.first() is some(row) { longest_unseen = max(longest_unseen, frame - row.value + 1) }
    if status == :finished { unseen.retain(row => not is_seen(table, row)) }
  }

  // These are the figures that the README works out.
  expect longest_unseen == 41 and most_waiting == if frames_per_put == 1 { 21 } else { 11 }
}

fn is_seen(table: TestTable, row: Row<Int, Int>) -> Bool {
  at = table.rows().partition_point(other => (other.key, other.slot) < (row.key, row.slot))
  table.rows().get(at) == row
}

test "an update after an ordinary round counts only the changes since that started" {
  var table = new_table(limits)
  put_rows(edit table, 5)
  _ = table.start()
  table.submit(put(0, -9))
  _ = finish_round(edit table)
  run_round(edit table)
  table.submit(put(4, 9))
  ask_and_finish(edit table, steps: 10, ticks: 1)
  expect slots(table) == [0, 3, 2, 1, 4]
}

test "the largest allowance finishes an update in one tick" {
  var table = new_table(Limits { ..limits, allowance: 1 << 56 })
  for slot, key in [Int.max_value(), Int.min_value()] { table.submit(put(slot, key)) }
  ask_and_finish(edit table, steps: 11, ticks: 1)
  expect slots(table) == [1, 0]
}

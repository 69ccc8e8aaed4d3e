// The waiting list: which changes wait, in what order, and when there's room.

import ticksort { Limits, Work }
import ./helpers {
  finish_round, keys, new_table, overfill_list, put, put_rows, run_round, tick_times,
}

test "a change that arrives during a round waits for the next one" {
  var table = new_table(Limits { slots: 4, waiting: 2, allowance: 1 })
  for slot, key in [30, 10, 20] { table.submit(put(slot, key)) }
  _ = table.start()
  for _ in 0..each(0..10) { expect table.tick() == :working }
  table.submit(put(3, 5))
  table.submit(:remove(0))
  _ = finish_round(edit table)
  expect keys(table) == [10, 20, 30] and table.waiting_count() == 2
  run_round(edit table)
  expect keys(table) == [5, 10, 20] and table.waiting_count() == 0
}

test "a full list refuses a change, and has room for it once the next round starts" {
  var table = new_table(Limits { slots: 4, waiting: 2, allowance: 1 })
  _ = table.start()
  table.submit(put(0, 1))
  table.submit(put(1, 2))
  expect table.submit(put(2, 3)) fails :waiting_list_is_full
  _ = finish_round(edit table)
  expect table.submit(put(2, 3)) fails :waiting_list_is_full

  _ = table.start()
  table.submit(put(2, 3))
  table.submit(put(3, 4))
  _ = finish_round(edit table)
  expect keys(table) == [1, 2]
  run_round(edit table)
  expect keys(table) == [1, 2, 3, 4]
}

test "a change between rounds doesn't overtake one that's waiting" {
  var table = new_table(Limits { slots: 1, waiting: 2, allowance: 1 })
  _ = table.start()
  table.submit(put(0, 1))
  _ = finish_round(edit table)
  table.submit(put(0, 2))
  run_round(edit table)
  expect keys(table) == [2]
}

test "with no waiting list, changes are accepted only between rounds" {
  var table = new_table(Limits { slots: 2, waiting: 0, allowance: 1 })
  table.submit(put(0, 1))
  _ = table.start()
  expect table.submit(put(1, 2)) fails :waiting_list_is_full
  _ = finish_round(edit table)
  table.submit(put(1, 2))
  run_round(edit table)
  expect keys(table) == [1, 2]
}

test "changes keep their order as the list goes around its ring" {
  var table = new_table(Limits { slots: 2, waiting: 4, allowance: each(1, 3, 50) })
  count = each(2..=4)
  for round in 0..10 {
    _ = table.start()
    for at in 1..=count { table.submit(put(at % 2, round * count + at)) }
    _ = finish_round(edit table)
    if round > 0 { expect keys(table) == [round * count - 1, round * count] }
  }
}

test "a cancel can leave twice the limit waiting, and then changes are refused and not lost" {
  small = Limits { slots: 4, waiting: 2, allowance: 1 }
  var table = new_table(small)
  overfill_list(edit table)

  expect table.waiting_count() == 4
  expect table.start() == small.work_for(rows: 4, changes: 4) and table.waiting_count() == 0

  // The list gets its room back as the round applies the extra changes.
  for slot in 0..2 {
    expect table.submit(put(slot, 9)) fails :waiting_list_is_full
    tick_times(edit table, 1)
    table.submit(put(slot, 9))
  }

  _ = finish_round(edit table)
  expect keys(table) == [0, 1, 2, 3]
  run_round(edit table)
  expect keys(table) == [2, 3, 9, 9]
}

test "a change that's refused while none is waiting is told that the list has no room" {
  var table = new_table(Limits { slots: 100, waiting: 8, allowance: 10 })
  put_rows(edit table, 100)
  overfill_list(edit table)

  _ = table.start()
  expect table.waiting_count() == 0
  expect table.submit(put(0, 0)) fails refusal
    and refusal == :waiting_list_is_full
    and "{refusal}" == "the waiting list has no room for another change"
}

test "the count of free places follows puts, starts and cancels" {
  var table = new_table(Limits { slots: 100, waiting: 8, allowance: 10 })
  expect table.free_places() == 8
  put_rows(edit table, 100)
  expect table.free_places() == 8
  overfill_list(edit table)

  _ = table.start()
  expect table.waiting_count() == 0 and table.free_places() == 0
  expect table.submit(put(0, 0)) fails :waiting_list_is_full
  expect table.tick() == :working and table.free_places() == 8
  put_rows(edit table, 8)
  expect table.submit(put(0, 0)) fails :waiting_list_is_full
}

test "applying a change frees a place only while the round has more than the limit" {
  var table = new_table(Limits { slots: 4, waiting: 2, allowance: 1 })
  put_rows(edit table, 4)
  _ = table.start()
  put_rows(edit table, 2)
  _ = finish_round(edit table)
  _ = table.start()
  put_rows(edit table, 2)
  expect table.cancel()

  _ = table.start()
  expect table.free_places() == 0
  expect table.tick() == :working and table.free_places() == 1
  table.submit(put(0, 0))
  expect table.free_places() == 0
  expect table.submit(put(1, 0)) fails :waiting_list_is_full
  for _ in 0..2 { expect table.tick() == :working and table.free_places() == 1 }
  _ = finish_round(edit table)
  expect table.progress.used.ticks == 16
}

test "with no waiting list no place is ever free, and a change that needn't wait is accepted" {
  var table = new_table(Limits { slots: 1, waiting: 0, allowance: 1 })
  expect table.free_places() == 0
  table.submit(put(0, 1))
  _ = table.start()
  expect table.free_places() == 0
  expect table.tick() == :finished and table.free_places() == 0 and keys(table) == [1]
}

test "a full list isn't blamed for a call that's refused for another reason" {
  var table = new_table(Limits { slots: 2, waiting: 1, allowance: 1 })
  _ = table.start()
  table.submit(put(0, 1))
  expect table.free_places() == 0
  expect table.submit(put(2, 1)) fails refusal
    and refusal == :no_such_slot
    and "{refusal}" == "the change's slot isn't below Limits.slots"
  expect table.start() fails refusal and "{refusal}" == "a round is already running"
  expect table.start_update() fails refusal and "{refusal}" == "a round is already running"
  expect table.waiting_count() == 1
}

// Uses a new table of a million slots, and fails if the process grows. The argument names a case.

import ticksort { Limits, Row, Table, Work }
import ./measure { check_growth, resident_kb }

const slots = 1_000_000
const no_waiting = Limits { slots, waiting: 0, allowance: 1000 }
const zeros = Row { slot: 0, key: 0, value: 0 }
const full_round = Work { steps: 21_000_000, ticks: 21_000 }

fn check_no_growth(kb_when_made: Int) { check_growth(resident_kb() - kb_when_made, slack_kb: 1024) }

// Finishes the running round, which has to have announced just this much work, and to take it.
fn finish<K: Plain + Ordered + Key, V: Plain>(edit table: Table<K, V>, expected: Work) {
  while table.tick() == :working {}
  if table.progress.announced != expected { panic("the round announced other figures") }
  if table.progress.used != expected { panic("the round didn't take what it announced") }
}

fn fill<K: Plain + Ordered + Key, V: Plain>(
  edit table: Table<K, V>,
  row_for: fn(Size) -> Row<K, V>,
) {
  for slot in 0..slots { table.submit(:put(row_for(slot))) }
}

// Only one order passes, and checking it takes no memory.
fn check_order<K: Plain + Ordered + Key, V: Plain + Equal>(
  rows: [Row<K, V>],
  row_for: fn(Size) -> Row<K, V>,
) {
  if rows.size != slots { panic("each slot should have a row") }
  if rows.any(row => row.slot >= slots or row != row_for(row.slot)) { panic("a row is wrong") }
  if not rows.is_sorted_by(row => (row.key, row.slot)) { panic("the order is wrong") }
  for at in 1..slots {
    if rows[at - 1].slot == rows[at].slot { panic("a row is there twice") }
  }
}

fn fill_and_sort_three_times<K: Plain + Ordered + Key, V: Plain + Equal>(
  edit table: Table<K, V>,
  kb_when_made: Int,
  row_for: fn(Size) -> Row<K, V>,
) {
  fill(edit table, row_for)
  for _ in 0..3 {
    _ = table.start()
    finish(edit table, full_round)
    check_order(table.rows(), row_for)
    check_no_growth(kb_when_made)
  }
}

fn full_table<K: Plain + Ordered + Key, V: Plain + Equal>(
  blank: Row<K, V>,
  row_for: fn(Size) -> Row<K, V>,
) {
  var table = Table.new(no_waiting, blank)
  fill_and_sort_three_times(edit table, resident_kb(), row_for)
}

fn mixed_row(slot: Size) -> Row<Int, Int> { Row { slot, key: slot % 977, value: slot } }

fn byte_row(slot: Size) -> Row<u8, ()> { Row { slot, key: u8(slot % 251), value: () } }

fn tied_row(slot: Size) -> Row<Int, Int> { Row { slot, key: 5, value: slot } }

fn full_waiting_list() {
  var table = Table.new(Limits { ..no_waiting, waiting: slots }, zeros)
  kb_when_made = resident_kb()
  _ = table.start()
  fill(edit table, tied_row)
  finish(edit table, Work { steps: 1_000_000, ticks: 1000 })

  for round in 2..=3 {
    _ = table.start()
    if round == 2 { fill(edit table, tied_row) }
    finish(edit table, Work { steps: 22_000_000, ticks: 22_000 })
    check_order(table.rows(), tied_row)
    check_no_growth(kb_when_made)
  }
}

fn filled_late() {
  var table = Table.new(no_waiting, zeros)
  kb_when_made = resident_kb()
  for slot in 0..3 { table.submit(:put(mixed_row(slot))) }
  _ = table.start()
  finish(edit table, Work { steps: 1_000_006, ticks: 1001 })
  check_no_growth(kb_when_made)
  fill_and_sort_three_times(edit table, kb_when_made, mixed_row)
}

fn updated_row(slot: Size) -> Row<Int, Int> {
  if slot % 1000 == 7 { Row { slot, key: slot % 13, value: -1 } } else { mixed_row(slot) }
}

fn updated() {
  var table = Table.new(no_waiting, zeros)
  kb_when_made = resident_kb()
  fill(edit table, mixed_row)
  _ = table.start()
  finish(edit table, full_round)

  for slot in reverse 0..1000 { table.submit(:put(updated_row(slot * 1000 + 7))) }
  expected = Work { steps: 1_014_001, ticks: 1015 }
  if table.next_round() != full_round { panic("an ordinary round should sort every row") }
  if no_waiting.update_work_for(slots, 1000) != expected { panic("the limits give other figures") }
  if table.next_update() != expected { panic("the forecast has other figures") }
  if table.start_update() != expected { panic("the update announced other figures") }
  while table.tick() == :working {}
  if table.progress.used != Work { steps: 1_013_001, ticks: 1014 } { panic("it took other steps") }
  check_no_growth(kb_when_made)
  check_order(table.rows(), updated_row)
}

fn canceled() {
  var table = Table.new(Limits { ..no_waiting, waiting: 8 }, zeros)
  kb_when_made = resident_kb()
  fill(edit table, mixed_row)
  if table.start() != full_round { panic("the round announced other figures") }
  for _ in 0..10_000 { _ = table.tick() }
  if not table.cancel() { panic("the round should have been canceled") }
  if table.progress.percent() != 47 { panic("the percentage should stay where it was") }

  _ = table.start()
  finish(edit table, full_round)
  check_no_growth(kb_when_made)
  check_order(table.rows(), mixed_row)
}

// A slot has four rows of 24 bytes, and may have 16 bytes more.
fn size_when_made() {
  kb_before = resident_kb()
  table = Table.new(no_waiting, zeros)
  check_growth(resident_kb() - kb_before, slack_kb: slots * (4 * 24 + 16) / 1024)
  if not table.rows().is_empty() { panic("a new table should have no rows") }
}

type Craft { table: Table<Int, Int> }

fn moved() {
  table = Table.new(Limits { slots, waiting: 8, allowance: 50 }, zeros)
  kb_when_made = resident_kb()
  var craft = Craft { table }
  check_no_growth(kb_when_made)

  row = Row { slot: 0, key: 30, value: 7 }
  craft.table.submit(:put(row))
  _ = craft.table.start()
  finish(edit craft.table, Work { steps: 1_000_000, ticks: 20_000 })
  check_no_growth(kb_when_made)
  if craft.table.rows() != [row] { panic("the table should have just the row that was put") }
}

fn main() {
  [name] = Env.args() else panic("name one case")
  match name {
    "zero_blank" => full_table(zeros, mixed_row)
    "other_blank" => full_table(Row { ..zeros, key: -1 }, mixed_row)
    "full_waiting_list" => full_waiting_list()
    "filled_late" => filled_late()
    "byte_keys" => full_table(byte_row(0), byte_row)
    "moved" => moved()
    "updated" => updated()
    "canceled" => canceled()
    "size_when_made" => size_when_made()
    else => panic("there's no such case")
  }
}

import ticksort { Change, Limits, Row, Table }

pub type TestTable = Table<Int, Int>

pub fn new_table(limits: Limits) -> TestTable {
  Table.new(limits, blank: Row { slot: 0, key: -1, value: -1 })
}

pub fn put(slot: Size, key: Int) -> Change<Int, Int> { :put(Row { slot, key, value: 0 }) }

// Puts a row in each slot in turn, with falling keys, and starts again after the last.
pub fn put_rows(edit table: TestTable, count: Size) {
  for at in 0..count { table.submit(put(at % table.limits.slots, -at)) }
}

pub fn keys(table: TestTable) -> List<Int> { table.rows().map(row => row.key) }

pub fn slots(table: TestTable) -> List<Size> { table.rows().map(row => row.slot) }

// Ticks this many times, and expects the round to go on.
pub fn tick_times(edit table: TestTable, count: Int) {
  for _ in 0..count { expect table.tick() == :working }
}

// Ticks until the running round finishes, and returns how many ticks that took.
pub fn finish_round(edit table: TestTable) -> Int {
  var ticks = 1
  while table.tick() == :working { ticks += 1 }
  ticks
}

pub fn run_round(edit table: TestTable) {
  _ = table.start()
  _ = finish_round(edit table)
}

// Leaves twice the limit waiting, by filling the list and canceling twice over. The nth put has key
// n, and the slots take turns. The list has to be empty to begin with.
pub fn overfill_list(edit table: TestTable) {
  limits = table.limits
  for first in [0, limits.waiting] {
    _ = table.start()
    expect table.free_places() == limits.waiting
    for key in first..first + limits.waiting { table.submit(put(key % limits.slots, key)) }
    expect table.free_places() == 0
    expect table.cancel() and table.free_places() == 0
    expect table.submit(put(0, 9)) fails :waiting_list_is_full
  }

  expect table.waiting_count() == 2 * limits.waiting
}

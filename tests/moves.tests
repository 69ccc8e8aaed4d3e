// Moving and dropping a table.

import ticksort { Limits, Work }
import ./helpers { TestTable, finish_round, keys, new_table, put, run_round }

const limits = Limits { slots: 100, waiting: 8, allowance: 50 }

type Craft { table: TestTable }

test "a table that's moved during a round goes on where it was, and a saved order stays as it is" {
  var table = new_table(limits)
  table.submit(put(0, 30))
  table.submit(put(1, 10))
  expect table.start() == Work { steps: 102, ticks: 3 }
  expect table.tick() == :working
  table.submit(:remove(1))

  var craft = Craft { table }
  expect craft.table.tick() == :working
  expect craft.table.tick() == :finished
  expect keys(craft.table) == [10, 30] and craft.table.waiting_count() == 1

  saved = copy craft.table.rows()
  expect craft.table.start() == Work { steps: 107, ticks: 3 }
  _ = finish_round(edit craft.table)
  expect craft.table.progress.used == Work { steps: 101, ticks: 3 }
  expect keys(craft.table) == [30] and saved.map(row => row.key) == [10, 30]
}

test "each table in a list has its own rows" {
  var tables: List<TestTable> = [new_table(limits), new_table(limits)]
  tables[0].submit(put(0, 30))
  run_round(edit tables[0])
  expect tables[0].rows().size == 1 and tables[1].rows().is_empty()
}

test "a table can be dropped at any point of a round" {
  var tables: List<TestTable> = [new_table(limits), new_table(limits)]
  for edit table in tables {
    table.submit(put(0, 30))
    _ = table.start()
    table.submit(put(1, 10))
    for _ in 0..each(0..=2) { _ = table.tick() }
  }

  _ = tables.remove(0)
  _ = finish_round(edit tables[0])
  expect keys(tables[0]) == [30] and tables[0].waiting_count() == 1
}

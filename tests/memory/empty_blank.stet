// Uses a table that a helper made with an empty value in its blank, and fails if the process grows.

import ticksort { Change, Limits, Row, Table }
import ./measure { check_growth, data_kb }

type Block = [u8; 1_000_000]

// These are constants so that this program puts no block on its own stack.
const first: Change<Int, Block?> = :put(Row { slot: 0, key: 1, value: some([0; 1_000_000]) })
const second: Change<Int, Block?> = :put(Row { slot: 1, key: 0, value: some([0; 1_000_000]) })

fn make() -> Table<Int, Block?> {
  Table.new(Limits { slots: 8, waiting: 1, allowance: 1 }, Row { slot: 0, key: 0, value: none })
}

fn main() {
  var table = make()
  kb_when_made = data_kb()

  table.submit(first)
  _ = table.start()
  table.submit(second)
  while table.tick() == :working {}
  _ = table.start()
  while table.tick() == :working {}

  check_growth(data_kb() - kb_when_made, slack_kb: 64)
  if table.rows().map(row => row.slot) != [1, 0] { panic("the order is wrong") }
}

// Uses a new table whose rows are so large that one copy on the stack would show, and fails if the
// process grows. The argument names a case.

import ticksort { Change, Limits, Row, Table }
import ./measure { check_growth, data_kb }

type Block = [u8; 1_500_000]
type MaybeBlock = [u8; 1_000_000]?

const limits = Limits { slots: 8, waiting: 1, allowance: 1 }

// These are constants so that this program makes no such copy itself.
const block_puts: [Change<Int, Block>; 2] = [
  :put(Row { slot: 0, key: 1, value: [0; 1_500_000] }),
  :put(Row { slot: 1, key: 0, value: [0; 1_500_000] }),
]

const maybe_block_puts: [Change<Int, MaybeBlock>; 2] = [
  :put(Row { slot: 0, key: 1, value: some([0; 1_000_000]) }),
  :put(Row { slot: 1, key: 0, value: some([0; 1_000_000]) }),
]

// This is inline so that the calls are made from no deeper than where the table was made.
inline fn use_table<V: Plain>(edit table: Table<Int, V>, puts: [Change<Int, V>; 2]) {
  kb_when_made = data_kb()

  // One change is made at once, and the other comes from the waiting list.
  table.submit(puts[0])
  _ = table.start()
  table.submit(puts[1])
  while table.tick() == :working {}
  _ = table.start()
  while table.tick() == :working {}
  table.submit(puts[0])
  _ = table.start_update()
  while table.tick() == :working {}

  if not table.progress.is_update { panic("the last round should be an update") }
  check_growth(data_kb() - kb_when_made, slack_kb: 64)
  if table.rows().map(row => row.slot) != [1, 0] { panic("the order is wrong") }
}

// An empty blank leaves most of this helper's frame unwritten, so that stack isn't yet resident.
fn table_with_empty_blank() -> Table<Int, MaybeBlock> {
  Table.new(limits, Row { slot: 0, key: 0, value: none })
}

fn main() {
  match Env.args() {
    ["full_blank"] => {
      :put(blank) = block_puts[0] else panic("the first change should be a put")
      var table = Table.new(limits, blank)
      use_table(edit table, block_puts)
    }
    ["empty_blank"] => {
      var table = table_with_empty_blank()
      use_table(edit table, maybe_block_puts)
    }
    else => panic("name one case")
  }
}

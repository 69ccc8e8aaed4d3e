// Uses a new table whose rows are so large that one copy on the stack would show, and fails if the
// process grows.

import ticksort { Change, Limits, Row, Table }
import ./measure { check_growth, data_kb }

type HugeChange = Change<Int, [u8; 1_500_000]>

// These are constants so that this program makes no such copy itself.
const first: HugeChange = :put(Row { slot: 0, key: 1, value: [0; 1_500_000] })
const second: HugeChange = :put(Row { slot: 1, key: 0, value: [0; 1_500_000] })

fn main() {
  :put(blank) = first else panic("the first change should be a put")
  var table = Table.new(Limits { slots: 8, waiting: 1, allowance: 1 }, blank)
  kb_when_made = data_kb()

  // One change is made at once, and the other comes from the waiting list.
  table.submit(first)
  _ = table.start()
  table.submit(second)
  while table.tick() == :working {}
  _ = table.start()
  while table.tick() == :working {}
  table.submit(first)
  _ = table.start_update()
  while table.tick() == :working {}

  if not table.progress.is_update { panic("the last round should be an update") }
  check_growth(data_kb() - kb_when_made, slack_kb: 64)
  if table.rows().map(row => row.slot) != [1, 0] { panic("the order is wrong") }
}

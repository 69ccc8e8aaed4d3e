// Puts off dropping a table as README.md shows, and fails unless it's freed just then.

import ticksort { Limits, Row, Table }
import ./measure { check_growth, resident_kb }

fn main() {
  limits = Limits { slots: 1_000_000, waiting: 8, allowance: 1000 }
  var table = Table.new(limits, blank: Row { slot: 0, key: 0, value: 0 })
  kb_when_made = resident_kb()
  _ = table.start()
  if not table.cancel() { panic("the round should have been canceled") }
  check_growth(resident_kb() - kb_when_made, slack_kb: 1024)

  _ = take table
  if resident_kb() > kb_when_made / 2 { panic("the table should have been freed") }
}

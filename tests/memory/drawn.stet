// Uses a new table in any way, and fails if the process grows. The argument is a seed, from which
// the kind of row, the blank row, the limits and the calls are drawn.

import random
import ticksort { Limits, Row, Table }
import ./measure { check_growth, data_kb }

// This is room for the rows that this program builds on its own stack.
const slack_kb = 64

// Several pages, so that writing a part of one doesn't bring in the rest.
type Wide = [u8; 20_000]

fn wide(n: u8) -> Wide { [n; 20_000] }

fn maybe_wide(n: u8) -> Wide? {
  if n == 0 { none } else { some(wide(n)) }
}

// A few, or up to `most`, since the allocator gets small and large blocks in different ways.
fn draw_size(edit rng: random.Rng, most: Size) -> Size { rng.below(most >> rng.below(6)) }

// `row_for(slot, n)` makes a row from a byte, and the row is as empty as it can be if that's 0.
fn use_table<K: Plain + Ordered + Key, V: Plain>(
  edit rng: random.Rng,
  most_rows: Size,
  row_for: fn(Size, u8) -> Row<K, V>,
) {
  limits = Limits {
    slots: 1 + draw_size(edit rng, most_rows),
    waiting: if rng.below(4) == 0 { 0 } else { draw_size(edit rng, most_rows) },
    allowance: 1 + draw_size(edit rng, 2000),
  }

  // The first measurement takes some memory of its own.
  _ = data_kb()
  var table = Table.new(limits, blank: row_for(rng.below(2), u8(rng.below(2))))
  kb_when_made = data_kb()

  // A few changes come first, and then enough to fill every slot and the waiting list.
  for round in 0..6 {
    count = if round < 2 { rng.below(limits.slots) } else { limits.slots }
    for slot in 0..count {
      table.submit(:put(row_for(slot, u8(rng.below(256))))) catch _ { break }
    }

    _ = table.start()
    for _ in 0..limits.waiting {
      slot = rng.below(limits.slots)
      if round < 2 and rng.below(2) == 0 {
        table.submit(:remove(slot))
      } else {
        table.submit(:put(row_for(slot, u8(rng.below(256)))))
      }
    }

    while table.tick() == :working {}
    check_growth(data_kb() - kb_when_made, slack_kb)
  }

  // The first of these takes the waiting list. The others have few enough changes to be updates.
  for _ in 0..4 {
    _ = table.start_update()
    while table.tick() == :working {}
    for _ in 0..limits.slots / 8 {
      table.submit(:put(row_for(rng.below(limits.slots), u8(rng.below(256)))))
    }

    check_growth(data_kb() - kb_when_made, slack_kb)
  }
}

fn main() {
  [argument] = Env.args() else panic("give one seed")
  seed = argument.to_int() else panic("the seed should be a number")
  var rng = random.new(seed)
  match seed % 5 {
    0 => use_table(edit rng, 200_000, (slot, n) => Row { slot, key: Int(n), value: Int(n) })
    1 => use_table(edit rng, 200_000, (slot, n) => Row { slot, key: n, value: () })
    2 => use_table(edit rng, 100_000, (slot, n) => Row { slot, key: (n, Int(n)), value: F64(n) })
    3 => use_table(edit rng, 300, (slot, n) => Row { slot, key: Int(n), value: wide(n) })
    else => use_table(edit rng, 300, (slot, n) => Row { slot, key: Int(n), value: maybe_wide(n) })
  }
}

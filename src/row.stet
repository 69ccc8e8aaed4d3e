// What a table holds, and the two kinds of work that the sort does on it.

// A key and a value have a fixed size and own no memory, and comparing keys runs none of the user's
// code. So a comparison or a move takes a bounded time. `Key` rules out floats, since a NaN has no
// place in any order.
pub data Row<K: Plain + Ordered + Key, V: Plain> { slot: Size, key: K, value: V }

// The order that readers are promised: by rising key, and then by rising slot.
pub spec fn Row.precedes(self, other: Row<K, V>) -> Bool {
  @key < other.key or (@key == other.key and @slot < other.slot)
}

pub proof fn Row.order_is_transitive(self, second: Row<K, V>, third: Row<K, V>) {
  claim if @precedes(second) and second.precedes(third) { @precedes(third) }
}

pub spec fn is_ordered<K: Plain + Ordered + Key, V: Plain>(rows: [Row<K, V>]) -> Bool {
  every j in 0..rows.size {
    every i in 0..j { rows[i].precedes(rows[j]) }
  }
}

// The rows of the slots that have one.
pub spec fn rows_in<K: Plain + Ordered + Key, V: Plain>(slots: [Row<K, V>?]) -> [Row<K, V>] {
  claim result.size == slots.count(slot => slot is not none)

  if slots.size == 0 { return [] }
  earlier = rows_in(slots[..slots.size - 1])
  if slots[slots.size - 1] is some(row) { earlier + [row] } else { earlier }
}

// The sort compares and moves rows only through these, so that claims can count the calls.
//
// A caller that knows that this row has the higher slot can say so, which saves reading the slots.
pub fn Row.is_before(self, other: Row<K, V>, has_higher_slot: Bool = false) -> Bool {
  claim if not has_higher_slot or @slot > other.slot { result == @precedes(other) }

  // The slots are compared first, so that the keys are only compared once.
  if not has_higher_slot and @slot < other.slot { @key <= other.key } else { @key < other.key }
}

pub fn Row.move_to(self, edit place: Row<K, V>) { place = self }

// The table's rows by slot, in no order. Changes are made here, where no reader looks.

import ./row { Row }

// `put` fills its row's slot, replacing any row that was there. `remove` empties a slot.
pub type Change<K: Plain + Ordered + Key, V: Plain> = put(Row<K, V>) | remove(Size)

pub fn Change.slot(self) -> Size {
  match self {
    :put(row) => row.slot
    :remove(slot) => slot
  }
}

pub type Slots<K: Plain + Ordered + Key, V: Plain> {
  pub readonly rows: List<Row<K, V>?>,
  pub readonly filled: Size,
}
  claim @filled == @rows.count(slot => slot is not none)

pub fn Slots.new(count: Size) -> Slots<K, V> { Slots { rows: List.filled(count, none), filled: 0 } }

// This is one step, since it moves one row.
pub fn Slots.apply(edit self, change: Change<K, V>) {
  require change.slot() < @rows.size
  claim @rows.size == old @rows.size and @filled <= old @filled + 1

  match change {
    :put(row) => {
      if @rows[row.slot] is none { @filled += 1 }
      @rows[row.slot] = row
    }
    :remove(slot) => {
      if @rows[slot] is not none { @filled -= 1 }
      @rows[slot] = none
    }
  }
}

// The table's rows by slot, in no order. Changes are made here, where no reader looks.

import ./memory { resident_list }
import ./row { Row, rows_in }
import ./runs { has_distinct_slots }
import ./slot_set { SlotSet }

// `put` fills its row's slot, replacing any row that was there. `remove` empties a slot.
pub type Change<K: Plain + Ordered + Key, V: Plain> = put(Row<K, V>) | remove(Size)

pub fn Change.slot(self) -> Size {
  match self {
    :put(row) => row.slot
    :remove(slot) => slot
  }
}

// Whether a table with this many slots has the change's slot.
pub spec fn Change.fits(self, slot_count: Int) -> Bool {
  match self {
    :put(row) => row.slot < slot_count
    :remove(slot) => slot < slot_count
  }
}

// What the slots hold after a change.
pub spec fn Change.made_to(self, slots: [Row<K, V>?]) -> [Row<K, V>?] {
  claim result.size == slots.size

  match self {
    :put(row) => if row.slot < slots.size { slots.with_item_at(row.slot, some(row)) } else { slots }
    :remove(slot) => if slot < slots.size { slots.with_item_at(slot, none) } else { slots }
  }
}

// A list of different slots, once the change's slot is among them.
pub spec fn Change.added_to(self, slots: [Size]) -> [Size] {
  slot = match self {
    :put(row) => row.slot
    :remove(slot) => slot
  }

  if slots.has(slot) { slots } else { slots + [slot] }
}

pub type Slots<K: Plain + Ordered + Key, V: Plain> {
  // This is private so that other modules have to call `look_at`, which claims can count.
  rows: List<Row<K, V>?>,
  pub readonly filled: Size,
  // One slot that holds the blank row, which `apply` copies to an empty one.
  blank_slot: List<Row<K, V>?>,
  // The slots that changes have named since a round last settled them, and what each slot held
  // then.
  pub readonly changed: SlotSet,
  settled: ProofOnly<List<Row<K, V>?>>,
}
  claim @filled == @rows.count(slot => slot is not none)
  claim @blank_slot.size == 1 and @blank_slot[0] is not none
  claim are_in_place(@rows) and are_in_place(@settled)
  claim @changed.capacity() == @rows.size and @settled.size == @rows.size
  claim every at in 0..@rows.size {
    @changed.items().has(at) or identical(@rows[at], @settled[at])
  }
  claim @changed.size > 0 or identical(@rows, @settled)

pub spec fn Slots.contents(self) -> [Row<K, V>?] { @rows }

pub spec fn Slots.settled_contents(self) -> [Row<K, V>?] { @settled }

// What the changed slots hold, in the order that they were first changed.
pub spec fn Slots.changed_contents(self) -> [Row<K, V>?] { picked(@rows, @changed.items()) }

// What the slots with these numbers hold.
pub spec fn picked<K: Plain + Ordered + Key, V: Plain>(
  slots: [Row<K, V>?],
  numbers: [Size],
) -> [Row<K, V>?] {
  claim result.size == numbers.size

  numbers.map(number => if number < slots.size { slots[number] } else { none })
}

pub spec fn are_in_place<K: Plain + Ordered + Key, V: Plain>(slots: [Row<K, V>?]) -> Bool {
  every at in 0..slots.size {
    if slots[at] is some(row) { row.slot == at }
  }
}

pub proof fn gathered_slots_rise<K: Plain + Ordered + Key, V: Plain>(slots: [Row<K, V>?]) {
  require are_in_place(slots)
  decreases slots.size
  claim has_distinct_slots(rows_in(slots), rising: true)
    and every row in rows_in(slots) { row.slot < slots.size }

  if slots.size > 0 { gathered_slots_rise(slots[..slots.size - 1]) }
}

pub proof fn gathering_in_parts<K: Plain + Ordered + Key, V: Plain>(
  slots: [Row<K, V>?],
  middle: Int,
  end: Int,
) {
  require 0 <= middle <= end <= slots.size
  decreases end
  claim identical(rows_in(slots[..end]), rows_in(slots[..middle]) + rows_in(slots[middle..end]))

  if middle < end { gathering_in_parts(slots, middle, end - 1) }
}

pub fn Slots.new(count: Size, blank: Row<K, V>) -> Slots<K, V> {
  rows = resident_list<Row<K, V>?>(count, none)
  blank_slot = resident_list(1, some(blank))
  Slots { settled: proof_only(rows), rows, filled: 0, blank_slot, changed: SlotSet.new(count) }
}

pub fn Slots.size(self) -> Size { @rows.size }

// Lends the slots in from..to. Each of them is one step.
pub fn Slots.look_at(self, from: Size, to: Size) -> [Row<K, V>?] {
  require from <= to <= @rows.size
  claim identical(result, @rows[from..to])

  @rows[from..to]
}

// Lends one of the changed slots, which is one step.
pub fn Slots.look_at_changed(self, at: Size) -> [Row<K, V>?] {
  require at < @changed.size
  claim identical(result, [@changed_contents()[at]])

  slot = @changed.member(at)
  @rows[slot..slot + 1]
}

// This is one step, since it moves one row.
pub fn Slots.apply(edit self, change: Change<K, V>) {
  require change.slot() < @rows.size
  claim identical(@rows, change.made_to(old @rows)) and @filled <= old @filled + 1
  claim @changed.items() == change.added_to((old @changed).items())
  claim identical(@settled, old @settled) and @changed.size <= old @changed.size + 1

  @changed.add(change.slot())
  match change {
    :put(row) => {
      // Assigning `some(row)` would build it on the stack first, and a large row would make the
      // process grow. So the row is written over one that's already there.
      if @rows[row.slot] is none {
        @rows[row.slot] = @blank_slot[0]
        @filled += 1
      }

      if edit @rows[row.slot] is some(place) { place = row }
    }
    :remove(slot) => {
      if @rows[slot] is not none { @filled -= 1 }
      @rows[slot] = none
    }
  }
}

// Gets up to this many more of the changed slots ready to settle. Each of them is one step.
pub fn Slots.retire(edit self, most: Size) {
  claim identical(@rows, old @rows) and identical(@settled, old @settled) and @filled == old @filled
  claim @changed.items() == (old @changed).items()
  claim @changed.retired_count == min(old @changed.retired_count + most, @changed.size)
  claim SlotSet.retire.calls.size <= most

  for _ in 0..min(most, @changed.size - @changed.retired_count) { @changed.retire() }
}

// Forgets which slots have changed, since readers now see their rows.
pub fn Slots.settle(edit self) {
  require @changed.retired_count == @changed.size
  claim identical(@rows, old @rows) and identical(@settled, @rows) and @filled == old @filled
  claim @changed.size == 0

  @settled = proof_only(@rows)
  @changed.clear()
}

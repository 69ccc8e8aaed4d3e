// What an ordinary round does once its changes have been applied. It gathers the row of every slot,
// and sorts them all.

import ./row { Row, rows_in }
import ./slot_set { SlotSet }
import ./slots { Slots, gathered_slots_rise, gathering_in_parts }
import ./sort { MergeSort, steps_in_passes }
import ./work { Advance }

pub type Ordinary {
  // How many slots have been copied into the sort.
  gathered: Size,
}

pub fn Ordinary.new() -> Ordinary { Ordinary { gathered: 0 } }

pub spec fn Ordinary.is_new(self) -> Bool { @gathered == 0 }

// The sort has the rows that have been gathered, and the rest of the gathering has a step for each
// changed slot that hasn't been retired.
pub spec fn Ordinary.is_consistent<K: Plain + Ordered + Key, V: Plain>(
  self,
  slots: Slots<K, V>,
  sort: MergeSort<K, V>,
) -> Bool {
  opaque

  all = slots.contents()
  sort.capacity() == all.size
    and slots.changed.size - slots.changed.retired_count <= all.size - @gathered
    and if @gathered < all.size {
      identical(sort.contents(), rows_in(all[..@gathered]))
    } else {
      is_permutation(sort.contents(), rows_in(all))
    }
}

pub spec fn Ordinary.steps_left<K: Plain + Ordered + Key, V: Plain>(
  self,
  slots: Slots<K, V>,
  sort: MergeSort<K, V>,
) -> Int {
  opaque

  ungathered = slots.contents().size - @gathered
  if ungathered > 0 { ungathered + steps_in_passes(1, slots.filled) } else { sort.steps_left() }
}

// A round that has taken no step is ready for any changes to the slots.
pub proof fn Ordinary.can_begin<K: Plain + Ordered + Key, V: Plain>(
  self,
  slots: Slots<K, V>,
  sort: MergeSort<K, V>,
) {
  require @gathered == 0,
    sort.size == 0,
    sort.capacity() == slots.contents().size,
    sort.capacity() > 0
  claim @is_consistent(slots, sort)
  claim @steps_left(slots, sort) == slots.contents().size + steps_in_passes(1, slots.filled)
}

// Takes as many steps as are allowed and needed.
pub fn Ordinary.advance<K: Plain + Ordered + Key, V: Plain>(
  edit self,
  edit slots: Slots<K, V>,
  edit sort: MergeSort<K, V>,
  allowance: Size,
) -> Advance {
  proved require @is_consistent(slots, sort)
  spec steps_before = (old self).steps_left(old slots, old sort)
  claim @is_consistent(slots, sort)
  claim result.steps == min(allowance, steps_before)
  claim @steps_left(slots, sort) == steps_before - result.steps
  claim identical(slots.settled_contents(), (old slots).settled_contents())
  claim identical(slots.contents(), (old slots).contents())
    and sort.capacity() == (old sort).capacity()
  claim if allowance == 0 { @gathered == old @gathered and sort.size == old sort.size }

  // Once no step is left, the new order is ready to unload.
  claim result.is_finished == (result.steps == steps_before)
  claim result.is_finished == (@gathered == sort.capacity() and sort.has_no_pass_left())
  claim if result.is_finished {
    is_permutation(sort.contents(), rows_in(slots.contents()))
      and slots.changed.retired_count == slots.changed.size
  }

  claim Row.is_before.calls.size <= result.steps and Row.move_to.calls.size <= result.steps
  claim SlotSet.retire.calls.size <= result.steps and Slots.look_at.calls.size <= 1
  claim every Slots.look_at(_, from, to) returned _ { to - from <= result.steps }

  // The gathering either ends or uses up the allowance, so the sort can't begin before it has
  // ended.
  var steps = 0
  if @gathered < slots.size() {
    steps = min(allowance, slots.size() - @gathered)
    proof gathering_in_parts(slots.contents(), @gathered, @gathered + steps)
    proof gathered_slots_rise(slots.contents()[..@gathered + steps])
    sort.load(slots.look_at(@gathered, @gathered + steps), are_slots_rising: true)
    @gathered += steps

    // No more slots have changed than there are, so the same steps can retire them all.
    slots.retire(steps)
  }

  steps += sort.advance(allowance - steps)
  Advance { steps, is_finished: @gathered == slots.size() and sort.is_done() }
}

// Trades the new order for the old one's buffer without moving a row, and returns its size.
pub fn Ordinary.unload<K: Plain + Ordered + Key, V: Plain>(
  edit self,
  edit sort: MergeSort<K, V>,
  edit buffer: List<Row<K, V>>,
) -> Size {
  require sort.is_done()
  proved require buffer.size == sort.capacity()
  claim result <= buffer.size and identical(buffer[..result], (old sort).contents())
  claim buffer.size == sort.capacity() and sort.capacity() == (old sort).capacity()
  claim @is_new() and sort.size == 0

  self = Ordinary.new()
  sort.unload(edit buffer)
}

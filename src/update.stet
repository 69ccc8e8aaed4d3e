// What an update does once its changes have been applied. It gathers the rows of the changed slots,
// sorts just those, splices them into the last finished order, and retires their marks. Its last
// step is for publishing that order, so that even an update with nothing to do takes one.

import ./changed_rows { picked_slots_differ, splicing_keeps_order, splicing_keeps_rows }
import ./row { Row, is_ordered, rows_in }
import ./slot_set { SlotSet }
import ./slots { Slots, picked }
import ./sort { MergeSort, more_rows_take_more_steps, steps_in_passes }
import ./splice { Splice }
import ./work { Advance }

pub type Update {
  // How many of the changed slots have been copied into the sort.
  gathered: Size,
  splice: Splice,
  is_spliced: Bool,
  // The steps since the splice. Each changed slot gets one, even if a canceled round retired it.
  retiring_steps: Size,
}

pub fn Update.new() -> Update {
  Update { gathered: 0, splice: Splice.new(), is_spliced: false, retiring_steps: 0 }
}

pub spec fn Update.is_new(self) -> Bool {
  @gathered == 0 and @splice.is_new() and not @is_spliced and @retiring_steps == 0
}

// The phases come in order, and each has room for its output. This compares no keys, so that it can
// be a `proved require`.
pub spec fn Update.is_consistent<K: Plain + Ordered + Key, V: Plain>(
  self,
  slots: Slots<K, V>,
  sort: MergeSort<K, V>,
  order: [Row<K, V>],
) -> Bool {
  opaque

  if sort.capacity() != slots.contents().size { return false }
  if @is_spliced {
    return sort.has_no_pass_left()
      and @splice.size <= sort.capacity()
      and @retiring_steps <= slots.changed.retired_count
  }

  fresh = rows_in(slots.changed_contents())
  is_permutation(order, rows_in(slots.settled_contents()))
    and @splice.is_in_range(order, slots.changed.items(), fresh.size, sort.capacity())
    and @gathered <= slots.changed.size
    and @retiring_steps == 0
    and if @gathered < slots.changed.size {
      identical(sort.contents(), rows_in(slots.changed_contents()[..@gathered]))
        and @splice.is_new()
    } else {
      is_permutation(sort.contents(), fresh) and (sort.has_no_pass_left() or @splice.is_new())
    }
}

// What has been written is the start of the new order, or once it's spliced, all of it.
pub spec fn Update.is_on_track<K: Plain + Ordered + Key, V: Plain>(
  self,
  slots: Slots<K, V>,
  sort: MergeSort<K, V>,
  order: [Row<K, V>],
) -> Bool {
  opaque

  if @is_spliced { return @has_new_order(slots, sort) }
  is_ordered(order)
    and (@splice.is_new()
      or @splice.is_on_track(order, slots.changed.items(), sort.contents(), sort.spare_contents()))
}

spec fn Update.has_new_order<K: Plain + Ordered + Key, V: Plain>(
  self,
  slots: Slots<K, V>,
  sort: MergeSort<K, V>,
) -> Bool {
  @splice.size <= sort.capacity()
    and is_ordered(sort.spare_contents()[..@splice.size])
    and is_permutation(sort.spare_contents()[..@splice.size], rows_in(slots.contents()))
}

// An update that has taken no step is ready for any changes to the slots.
pub proof fn Update.can_begin<K: Plain + Ordered + Key, V: Plain>(
  self,
  slots: Slots<K, V>,
  sort: MergeSort<K, V>,
  order: [Row<K, V>],
) {
  require @is_new(), sort.size == 0, sort.capacity() == slots.contents().size
  require is_permutation(order, rows_in(slots.settled_contents()))

  spec changed = slots.changed.size
  claim @is_consistent(slots, sort, order)
  claim if is_ordered(order) { @is_on_track(slots, sort, order) }
  claim @steps_left(slots, sort, order.size)
    <= order.size + 3 * changed + steps_in_passes(1, changed) + 1

  splicing_keeps_rows(slots, order)
  more_rows_take_more_steps(1, rows_in(slots.changed_contents()).size, changed)
}

pub spec fn Update.steps_left<K: Plain + Ordered + Key, V: Plain>(
  self,
  slots: Slots<K, V>,
  sort: MergeSort<K, V>,
  order_size: Int,
) -> Int {
  opaque

  after_splice = slots.changed.size + 1
  if @is_spliced { return after_splice - @retiring_steps }
  fresh_size = rows_in(slots.changed_contents()).size
  ungathered = slots.changed.size - @gathered
  sorting = if ungathered > 0 { steps_in_passes(1, fresh_size) } else { sort.steps_left() }
  ungathered + sorting + order_size + fresh_size - @splice.steps_taken() + after_splice
}

// Takes as many steps as are allowed and needed.
pub fn Update.advance<K: Plain + Ordered + Key, V: Plain>(
  edit self,
  edit slots: Slots<K, V>,
  edit sort: MergeSort<K, V>,
  order: [Row<K, V>],
  allowance: Size,
) -> Advance {
  proved require @is_consistent(slots, sort, order)
  spec was_on_track = (old self).is_on_track(old slots, old sort, order)
  spec steps_before = (old self).steps_left(old slots, old sort, order.size)
  claim @is_consistent(slots, sort, order)
  claim if was_on_track { @is_on_track(slots, sort, order) }
  claim result.steps == min(allowance, steps_before)
  claim result.is_finished or @steps_left(slots, sort, order.size) == steps_before - result.steps
  claim identical(slots.settled_contents(), (old slots).settled_contents())
  claim identical(slots.contents(), (old slots).contents())
    and sort.capacity() == (old sort).capacity()

  // Once no step is left, the new order is ready to unload.
  claim result.is_finished == (result.steps == steps_before)
  claim if result.is_finished {
    sort.has_no_pass_left()
      and @splice.size <= sort.capacity()
      and slots.changed.retired_count == slots.changed.size
  }

  claim if result.is_finished and was_on_track { @has_new_order(slots, sort) }
  claim if allowance == 0 and (old self).is_new() {
    @is_new() and sort.size == old sort.size and identical(slots, old slots)
  }

  claim Row.is_before.calls.size <= result.steps and Row.move_to.calls.size <= result.steps
  claim Slots.look_at_changed.calls.size + SlotSet.has.calls.size + SlotSet.retire.calls.size
    <= result.steps

  var steps = 0
  if not @is_spliced {
    steps = @sort_rows(slots, edit sort, order, allowance)
    if steps < allowance {
      steps += @splice_rows(slots, edit sort, order, allowance - steps)
    }

    if steps == allowance { return Advance { steps, is_finished: false } }
    @is_spliced = true
  }

  count = min(allowance - steps, slots.changed.size - @retiring_steps)
  slots.retire(count)
  @retiring_steps += count
  steps += count

  // If any of the allowance is left, every phase has ended, and there's a step for publishing.
  is_finished = steps < allowance
  Advance { steps: steps + Int(is_finished), is_finished }
}

// Goes on gathering the changed slots' rows and sorting them, and returns how many steps it took.
fn Update.sort_rows<K: Plain + Ordered + Key, V: Plain>(
  edit self,
  slots: Slots<K, V>,
  edit sort: MergeSort<K, V>,
  order: [Row<K, V>],
  allowance: Size,
) -> Size {
  proved require not @is_spliced and @is_consistent(slots, sort, order)
  claim not @is_spliced and @is_consistent(slots, sort, order)
  claim if (old self).is_on_track(slots, old sort, order) { @is_on_track(slots, sort, order) }
  claim result <= allowance
    and @steps_left(slots, sort, order.size)
      == (old self).steps_left(slots, old sort, order.size) - result
  claim if result < allowance { @gathered == slots.changed.size and sort.has_no_pass_left() }
  claim if allowance == 0 { self == old self and sort.size == old sort.size }
  claim Row.is_before.calls.size <= result and Row.move_to.calls.size <= result
  claim Slots.look_at_changed.calls.size <= result

  // The gathering either ends or uses up the allowance, so the sort can't begin before it has
  // ended.
  steps = min(allowance, slots.changed.size - @gathered)
  if steps > 0 { gather(slots, edit sort, @gathered, @gathered + steps) }
  @gathered += steps
  if sort.is_done() { steps } else { steps + sort.advance(allowance - steps) }
}

// Goes on splicing the sorted rows into the last finished order, and returns how many steps it
// took.
fn Update.splice_rows<K: Plain + Ordered + Key, V: Plain>(
  edit self,
  slots: Slots<K, V>,
  edit sort: MergeSort<K, V>,
  order: [Row<K, V>],
  allowance: Size,
) -> Size {
  proved require not @is_spliced and @is_consistent(slots, sort, order)
  proved require @gathered == slots.changed.size and sort.has_no_pass_left()
  spec was_on_track = (old self).is_on_track(slots, old sort, order)
  spec steps_before = (old self).steps_left(slots, old sort, order.size)
  claim not @is_spliced and @is_consistent(slots, sort, order)
  claim if was_on_track { @is_on_track(slots, sort, order) }
  claim result == min(allowance, steps_before - slots.changed.size - 1)
  claim @steps_left(slots, sort, order.size) == steps_before - result
  claim sort.has_no_pass_left() and @splice.size <= sort.capacity()
  claim if result < allowance and was_on_track { @has_new_order(slots, sort) }
  claim Row.is_before.calls.size <= result and Row.move_to.calls.size <= result
  claim SlotSet.has.calls.size <= result

  proof if was_on_track { splicing_keeps_order(slots, order, sort.contents()) }
  sort.splice(edit @splice, order, slots.changed, allowance)
}

// Copies the rows of the changed slots in from..to into the sort, at one step for each slot.
fn gather<K: Plain + Ordered + Key, V: Plain>(
  slots: Slots<K, V>,
  edit sort: MergeSort<K, V>,
  from: Size,
  to: Size,
) {
  proved require from < to <= slots.changed.size and sort.capacity() == slots.contents().size
  proved require identical(sort.contents(), rows_in(slots.changed_contents()[..from]))
  claim identical(sort.contents(), rows_in(slots.changed_contents()[..to]))
  claim sort.steps_left() == steps_in_passes(1, sort.size)
    and sort.capacity() == (old sort).capacity()
  claim Row.move_to.calls.size <= to - from and Slots.look_at_changed.calls.size == to - from

  for at in from..to {
    invariant identical(sort.contents(), rows_in(slots.changed_contents()[..at]))
    invariant at == from or sort.steps_left() == steps_in_passes(1, sort.size)
    invariant sort.capacity() == (old sort).capacity()
    invariant Row.move_to.calls.size <= at - from and Slots.look_at_changed.calls.size == at - from

    proof picked_slots_differ(slots.contents(), slots.changed.items()[..at + 1])
    prove identical(
      picked(slots.contents(), slots.changed.items()[..at + 1]),
      slots.changed_contents()[..at + 1],
    )
    sort.load(slots.look_at_changed(at), are_slots_rising: false)
  }
}

// Trades the new order for the old one's buffer without moving a row, and returns its size.
pub fn Update.unload<K: Plain + Ordered + Key, V: Plain>(
  edit self,
  edit sort: MergeSort<K, V>,
  edit buffer: List<Row<K, V>>,
) -> Size {
  require sort.is_done()
  proved require buffer.size == sort.capacity() and @splice.size <= buffer.size
  claim result == old @splice.size and identical(buffer[..], (old sort).spare_contents())
  claim buffer.size == sort.capacity() and sort.capacity() == (old sort).capacity()
  claim @is_new() and sort.size == 0

  sort.unload_spliced(edit buffer)
  replace(edit self, Update.new()).splice.size
}

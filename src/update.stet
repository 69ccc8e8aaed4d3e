// What an update does once its changes have been applied. It gathers the rows of the changed slots,
// sorts just those, splices them into the last finished order, and forgets that they had changed.

import ./row { Row, is_ordered, rows_in }
import ./slots { Slots }
import ./sort { MergeSort, steps_in_passes }
import ./splice { Splice }

pub type Update {
  // How many of the changed slots have been copied into the sort.
  gathered: Size,
  splice: Splice,
  is_spliced: Bool,
}

pub fn Update.new() -> Update {
  Update { gathered: 0, splice: Splice.new(), is_spliced: false }
}

pub spec fn Update.has_begun(self) -> Bool { @gathered > 0 or @splice != Splice.new() }

pub spec fn Update.steps_left<K: Plain + Ordered + Key, V: Plain>(
  self,
  slots: Slots<K, V>,
  sort: MergeSort<K, V>,
  order_size: Int,
) -> Int {
  if @is_spliced { return slots.changed.size }
  fresh_size = rows_in(slots.changed_contents()).size
  ungathered = slots.changed.size - @gathered
  sorting = if ungathered > 0 { steps_in_passes(1, fresh_size) } else { sort.steps_left() }
  ungathered + sorting + order_size + fresh_size - @splice.steps_taken() + slots.changed.size
}

// Takes as many steps as are allowed and needed, and returns how many that was.
pub fn Update.advance<K: Plain + Ordered + Key, V: Plain>(
  edit self,
  edit slots: Slots<K, V>,
  edit sort: MergeSort<K, V>,
  order: [Row<K, V>],
  allowance: Size,
) -> Size {
  var steps = 0
  if not @is_spliced {
    steps = @build_order(slots, edit sort, order, allowance)
    if steps == allowance { return steps }
    @is_spliced = true
  }

  count = min(allowance - steps, slots.changed.size)
  slots.settle(count)
  steps + count
}

// The same, for the phases up to the end of the splice.
fn Update.build_order<K: Plain + Ordered + Key, V: Plain>(
  edit self,
  slots: Slots<K, V>,
  edit sort: MergeSort<K, V>,
  order: [Row<K, V>],
  allowance: Size,
) -> Size {
  // Each phase either ends or uses up the allowance, so none begins before the one above has ended.
  var steps = min(allowance, slots.changed.size - @gathered)
  for at in @gathered..@gathered + steps { sort.load(slots.look_at_changed(at)) }
  @gathered += steps

  if not sort.is_done() { steps += sort.advance(allowance - steps) }
  if steps < allowance {
    steps += sort.splice(edit @splice, order, slots.changed, allowance - steps)
  }

  steps
}

// Trades the new order for the old one's buffer without moving a row, and returns its size.
pub fn Update.unload<K: Plain + Ordered + Key, V: Plain>(
  edit self,
  edit sort: MergeSort<K, V>,
  edit buffer: List<Row<K, V>>,
) -> Size {
  sort.unload_spliced(edit buffer)
  replace(edit self, Update.new()).splice.size
}

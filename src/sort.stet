// A pausable bottom-up merge sort. Each pass merges runs of `width` rows into runs of twice that,
// and takes one step for each row, whatever the keys are.

import ./memory { resident_list }
import ./merge { Merge }
import ./row { Row, is_ordered, rows_in }
import ./runs { after_pass, has_distinct_slots, is_in_runs }
import ./slot_set { SlotSet }
import ./splice { Splice }

pub type MergeSort<K: Plain + Ordered + Key, V: Plain> {
  // The first `size` rows are the input of the pass that's under way, and `spare` gets its output.
  // Once the sort is done, `splice` can write there.
  rows: List<Row<K, V>>,
  spare: List<Row<K, V>>,
  pub readonly size: Size,
  width: Size,
  // No step uses this once the sort is done or empty, and `load` begins a new one.
  merge: Merge,
}
  claim @size <= @rows.size and @spare.size == @rows.size and @width >= 1
  claim is_in_pass(@merge, @width, @size)
  claim is_pass_on_track(@rows, @spare, @size, @width, @merge)

pub spec fn MergeSort.contents(self) -> [Row<K, V>] { @rows[..@size] }

pub spec fn MergeSort.spare_contents(self) -> [Row<K, V>] {
  claim result.size == @capacity()

  @spare
}

// This is `is_done` for a `proved require`, which mustn't call ordinary code.
pub spec fn MergeSort.has_no_pass_left(self) -> Bool { @width >= @size }

// The input is in runs, and the output so far is the start of what a whole pass would give.
spec fn is_pass_on_track<K: Plain + Ordered + Key, V: Plain>(
  from: [Row<K, V>],
  to: [Row<K, V>],
  size: Int,
  width: Int,
  merge: Merge,
) -> Bool {
  if size < 0 or size > from.size or not is_in_runs(from[..size], width, merge.are_slots_rising) {
    return false
  }

  if width >= size { return true }
  if merge.start > size or not merge.is_on_track(from, to) { return false }
  rest = from[merge.start..size]
  is_in_runs(rest, width, merge.are_slots_rising)
    and identical(after_pass(from[..size], width), to[..merge.start] + after_pass(rest, width))
}

pub spec fn MergeSort.capacity(self) -> Int { @rows.size }

pub spec fn MergeSort.steps_left(self) -> Int { steps_from(@merge, @width, @size) }

// Unless the sort is done, the merge is an unfinished one of two runs of this width.
spec fn is_in_pass(merge: Merge, width: Int, size: Int) -> Bool {
  width >= size
    or (merge.steps_left() > 0
      and merge.middle == min(merge.start + width, size)
      and merge.end == min(merge.middle + width, size))
}

spec fn steps_from(merge: Merge, width: Int, size: Int) -> Int {
  if width >= size { return 0 }
  merge.steps_left() + size - merge.end + steps_in_passes(2 * width, size)
}

// The steps in the passes from this width on.
pub spec fn steps_in_passes(width: Int, size: Int) -> Int {
  decreases max(size - width, 0)
  claim result >= 0

  if width < 1 or width >= size { 0 } else { size + steps_in_passes(2 * width, size) }
}

pub proof fn more_rows_take_more_steps(width: Int, fewer: Int, more: Int) {
  decreases max(more - width, 0)
  claim if fewer <= more {
    steps_in_passes(width, fewer) <= steps_in_passes(width, more)
  }

  if 1 <= width < more { more_rows_take_more_steps(2 * width, fewer, more) }
}

proof fn passes_are_bits(pass: Int, size: Size) {
  require size >= 1, 0 <= pass <= (size - 1).bit_width()
  decreases 64 - pass
  claim steps_in_passes(1 << pass, size) == size * ((size - 1).bit_width() - pass)

  if pass < (size - 1).bit_width() { passes_are_bits(pass + 1, size) }
}

// The number of steps that sorting any `size` rows takes, which is size * ceil(log2(size)).
pub fn steps_to_sort(size: Size) -> Int {
  claim result == steps_in_passes(1, size) and result <= 56 * size

  proof if size > 0 { passes_are_bits(0, size) }
  if size == 0 { 0 } else { size * (size - 1).bit_width() }
}

pub fn MergeSort.new(capacity: Size, blank: Row<K, V>) -> MergeSort<K, V> {
  claim result.size == 0 and result.capacity() == capacity

  MergeSort {
    rows: resident_list(capacity, blank),
    spare: resident_list(capacity, blank),
    size: 0,
    width: 1,
    merge: Merge.new(0, 1, 0, are_slots_rising: true),
  }
}

// Adds the rows of the slots that have one, and starts the sort from its first pass. If all the
// rows are loaded by rising slot, saying so makes the sort about a quarter faster.
pub fn MergeSort.load(edit self, slots: [Row<K, V>?], are_slots_rising: Bool) {
  require slots.size <= @rows.size - @size
  proved require has_distinct_slots(@contents() + rows_in(slots), are_slots_rising)
  claim identical(@contents(), (old self).contents() + rows_in(slots))
  claim Row.move_to.calls.size <= slots.size
  claim @size == old @size + slots.count(slot => slot is not none)
  claim @steps_left() == steps_in_passes(1, @size) and @capacity() == (old self).capacity()

  var size = @size
  for at, slot in slots {
    invariant size == @size + slots[..at].count(each => each is not none) and size <= @size + at
    invariant identical(@rows[..size], (old self).contents() + rows_in(slots[..at]))

    if slot is some(row) {
      row.move_to(edit @rows[size])
      size += 1
    }
  }

  proof runs.single_rows_are_runs(@rows[..size], are_slots_rising)
  proof runs.first_two_runs(@rows[..size], 1, are_slots_rising)
  @size = size
  @width = 1
  @merge = Merge.new(0, 1, size, are_slots_rising)
}

pub fn MergeSort.is_done(self) -> Bool {
  claim result == (@steps_left() == 0)
  claim if result { is_ordered(@contents()) }

  @width >= @size
}

// Takes as many steps as are allowed and needed, and returns how many that was.
pub fn MergeSort.advance(edit self, allowance: Size) -> Size {
  claim is_permutation(@contents(), (old self).contents())
  claim if allowance == 0 { identical(@contents(), (old self).contents()) }
  claim result == min(allowance, (old self).steps_left())
  claim @steps_left() == (old self).steps_left() - result
  claim @size == old @size and @capacity() == (old self).capacity()
  claim Row.is_before.calls.size <= result and Row.move_to.calls.size == result

  var steps = 0, merge = @merge
  while steps < allowance and @width < @size {
    invariant 0 <= steps <= allowance and @width >= 1 and is_in_pass(merge, @width, @size)
    invariant @rows.size == old @rows.size and @spare.size == @rows.size

    // Each step brings the end one nearer, and pays for one move and at most one comparison.
    invariant steps + steps_from(merge, @width, @size) == (old self).steps_left()
    invariant Row.is_before.calls.size <= steps and Row.move_to.calls.size == steps

    // Each pass only reorders the rows, and the input isn't touched until the pass has ended.
    invariant is_pass_on_track(@rows, @spare, @size, @width, merge)
    invariant is_permutation(@rows[..@size], (old self).contents())
    invariant if allowance == 0 { identical(@rows, old @rows) }
    decreases allowance - steps

    steps += merge.advance(@rows, edit @spare, allowance - steps)
    if merge.steps_left() > 0 { break }

    prove identical(
      after_pass(@rows[..@size], @width),
      @spare[..merge.end] + after_pass(@rows[merge.end..@size], @width),
    )
    if merge.end < @size {
      proof runs.first_two_runs(@rows[merge.start..@size], @width, merge.are_slots_rising)
      proof runs.first_two_runs(@rows[merge.end..@size], @width, merge.are_slots_rising)
      merge = Merge.new(merge.end, @width, @size, merge.are_slots_rising)
    } else {
      proof runs.a_pass_keeps_rows(@rows[..@size], @width)
      proof runs.a_pass_doubles_runs(@rows[..@size], @width, merge.are_slots_rising)
      swap(edit @rows, edit @spare)
      @width = min(2 * @width, @size)
      proof runs.first_two_runs(@rows[..@size], @width, merge.are_slots_rising)
      merge = Merge.new(0, @width, @size, merge.are_slots_rising)
    }
  }

  @merge = merge
  steps
}

// Trades the sorted rows for the caller's buffer without moving any, and returns how many there
// are. The sort is then empty.
pub fn MergeSort.unload(edit self, edit buffer: List<Row<K, V>>) -> Size {
  require @is_done(), buffer.size == @rows.size
  claim result == old @size and @size == 0
  claim identical(buffer[..result], (old self).contents())
  claim buffer.size == @capacity() and @capacity() == (old self).capacity()

  // The whole buffers trade places, which copying the sorted rows wouldn't do.
  claim identical(buffer, old @rows) and identical(@rows, old buffer)

  swap(edit @rows, edit buffer)
  replace(edit @size, 0)
}

// Abandons the sort, however far it has got, without touching a row.
pub fn MergeSort.clear(edit self) {
  claim @size == 0 and @capacity() == (old self).capacity()

  @size = 0
}

// Goes on splicing the sorted rows into an older order. The result is written to the spare buffer.
pub fn MergeSort.splice(
  edit self,
  edit splice: Splice,
  order: [Row<K, V>],
  changed: SlotSet,
  allowance: Size,
) -> Size {
  require @is_done()
  proved require splice.is_in_range(order, changed.items(), @size, @capacity())

  splice.advance(order, changed, @rows[..@size], edit @spare, allowance)
}

// Like `unload`, but trades the buffer that `splice` wrote to.
pub fn MergeSort.unload_spliced(edit self, edit buffer: List<Row<K, V>>) {
  require @is_done(), buffer.size == @rows.size
  claim identical(buffer, old @spare) and identical(@spare, old buffer)
  claim @size == 0 and @capacity() == (old self).capacity()

  swap(edit @spare, edit buffer)
  @size = 0
}

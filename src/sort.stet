// A pausable bottom-up merge sort. Each pass merges runs of `width` rows into runs of twice that,
// and takes one step for each row, whatever the keys are.

import ./merge { Merge }
import ./row { Row }

pub type MergeSort<K: Plain + Ordered + Key, V: Plain> {
  // The first `size` rows are the input of the pass that's under way, and `merged` gets its output.
  rows: List<Row<K, V>>,
  merged: List<Row<K, V>>,
  pub readonly size: Size,
  width: Size,
  merge: Merge,
}

// The number of steps that sorting any `size` rows takes, which is size * ceil(log2(size)).
pub fn steps_to_sort(size: Size) -> Int {
  if size == 0 { 0 } else { size * (size - 1).bit_width() }
}

pub fn MergeSort.new(capacity: Size, blank: Row<K, V>) -> MergeSort<K, V> {
  MergeSort {
    rows: List.filled(capacity, blank),
    merged: List.filled(capacity, blank),
    size: 0,
    width: 1,
    merge: Merge.new(0, 1, 0),
  }
}

// Adds the rows of the slots that have one, and starts the sort from its first pass.
pub fn MergeSort.load(edit self, slots: [Row<K, V>?]) {
  require slots.size <= @rows.size - @size

  var size = @size
  for slot in slots {
    if slot is some(row) {
      @rows[size] = row
      size += 1
    }
  }

  @size = size
  @width = 1
  @merge = Merge.new(0, 1, size)
}

pub fn MergeSort.is_done(self) -> Bool { @width >= @size }

// Takes as many steps as are allowed and needed, and returns how many that was.
pub fn MergeSort.advance(edit self, allowance: Size) -> Size {
  var steps = 0, merge = @merge
  while steps < allowance and @width < @size {
    steps += merge.advance(@rows, edit @merged, allowance - steps)
    if merge.steps_left() > 0 { break }

    if merge.end < @size {
      merge = Merge.new(merge.end, @width, @size)
    } else {
      swap(edit @rows, edit @merged)
      @width = min(2 * @width, @size)
      merge = Merge.new(0, @width, @size)
    }
  }

  @merge = merge
  steps
}

// Trades the sorted rows for a spare buffer without moving any, and returns how many there are. The
// sort is then empty.
pub fn MergeSort.unload(edit self, edit buffer: List<Row<K, V>>) -> Size {
  require @is_done(), buffer.size == @rows.size

  swap(edit @rows, edit buffer)
  @merge = Merge.new(0, @width, 0)
  replace(edit @size, 0)
}

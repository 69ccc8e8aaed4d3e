// A pausable merge of two neighboring runs of sorted rows. Each step moves one row, after at most
// one comparison.

import ./row { Row, is_ordered }
import ./runs { are_apart, merged, merging_from_the_back }

// The runs are start..middle and middle..end of one buffer, and are merged into start..end of
// another. One cursor takes the smallest rows from the front, and one takes the largest from the
// back, until their output meets.
pub type Merge {
  pub readonly start: Size,
  pub readonly middle: Size,
  pub readonly end: Size,
  // Whether every row of the right run is known to have a higher slot than any of the left run.
  pub readonly are_slots_rising: Bool,
  // The front cursor's next row in each run.
  left: Size,
  right: Size,
  // Just past the back cursor's next row in each run.
  left_end: Size,
  right_end: Size,
}
  claim @start <= @left <= @middle <= @right <= @end
  claim @start <= @left_end <= @middle <= @right_end <= @end
  claim @left + @right <= @left_end + @right_end

// The merge of the two runs of `width` rows at `start`, either of which `size` may cut short.
pub fn Merge.new(start: Size, width: Size, size: Size, are_slots_rising: Bool) -> Merge {
  require start <= size

  middle = min(start + width, size)
  end = min(middle + width, size)
  Merge {
    start,
    middle,
    end,
    are_slots_rising,
    left: start,
    right: middle,
    left_end: middle,
    right_end: end,
  }
}

// The output that's still to be written is front()..back().
fn Merge.front(self) -> Int { @left + @right - @middle }
fn Merge.back(self) -> Int { @left_end + @right_end - @middle }

pub fn Merge.steps_left(self) -> Int { @back() - @front() }

pub spec fn Merge.answer<K: Plain + Ordered + Key, V: Plain>(
  self,
  from: [Row<K, V>],
) -> [Row<K, V>] {
  require @end <= from.size

  merged(from[@start..@middle], from[@middle..@end])
}

// The runs are in order, what each cursor has written is its end of the answer, and what it hasn't
// read makes the rest.
pub spec fn Merge.is_on_track<K: Plain + Ordered + Key, V: Plain>(
  self,
  from: [Row<K, V>],
  to: [Row<K, V>],
) -> Bool {
  @end <= from.size
    and @end <= to.size
    and is_ordered(from[@start..@middle])
    and is_ordered(from[@middle..@end])
    and are_apart(from[@start..@middle], from[@middle..@end], @are_slots_rising)
    and identical(
      @answer(from),
      to[@start..@front()] + merged(from[@left..@middle], from[@right..@end]),
    )
    and identical(
      @answer(from),
      merged(from[@start..@left_end], from[@middle..@right_end]) + to[@back()..@end],
    )
}

// Takes as many steps as are allowed and needed, and returns how many that was.
//
// `is_on_track` can't be a `proved require`, since it compares keys. An importer's release would
// only prove it for calls that return, and would then refuse the package's guards.
pub inline fn Merge.advance<K: Plain + Ordered + Key, V: Plain>(
  edit self,
  from: [Row<K, V>],
  edit to: [Row<K, V>],
  allowance: Size,
) -> Size {
  require @end <= from.size, @end <= to.size
  spec was_on_track = (old self).is_on_track(from, old to)
  claim if was_on_track { @is_on_track(from, to) }
  claim if was_on_track and @steps_left() == 0 { identical(to[@start..@end], @answer(from)) }
  claim identical(to[..@start], (old to)[..@start])
  claim result == min(allowance, (old self).steps_left())
  claim @steps_left() == (old self).steps_left() - result
  claim @start == old @start and @middle == old @middle and @end == old @end
  claim @are_slots_rising == old @are_slots_rising
  claim Row.is_before.calls.size <= result and Row.move_to.calls.size == result

  steps = min(allowance, @steps_left())
  twin_steps = min(steps / 2, @shortest_run())
  @merge_both_ends(from, edit to, twin_steps)
  @merge_front(from, edit to, steps - 2 * twin_steps)
  steps
}

// How many rows each cursor can take before it could come to the end of a run.
fn Merge.shortest_run(self) -> Int {
  min(min(@middle - @left, @end - @right), min(@left_end - @start, @right_end - @middle))
}

// Takes `count` rows from each end. Neither cursor waits for the other's comparison, and nothing
// branches on a key, which makes this about twice as fast as `merge_front`.
inline fn Merge.merge_both_ends<K: Plain + Ordered + Key, V: Plain>(
  edit self,
  from: [Row<K, V>],
  edit to: [Row<K, V>],
  count: Size,
) {
  require @end <= from.size, @end <= to.size
  require count <= @shortest_run(), 2 * count <= @steps_left()
  spec was_on_track = (old self).is_on_track(from, old to)
  claim if was_on_track { @is_on_track(from, to) }
  claim identical(to[..@start], (old to)[..@start])
  claim @front() == (old self).front() + count and @back() == (old self).back() - count
  claim Row.is_before.calls.size <= 2 * count and Row.move_to.calls.size == 2 * count

  front = @front()
  back = @back()
  var left = @left, right = @right, left_end = @left_end, right_end = @right_end
  for taken in 0..count {
    invariant @left <= left and @right <= right and left + right == @left + @right + taken
    invariant left_end + right_end == @left_end + @right_end - taken

    // At each end, what's been written and the merge of what hasn't been read make the answer.
    invariant if was_on_track {
      identical(
        @answer(from),
        to[@start..front + taken] + merged(from[left..@middle], from[right..@end]),
      )
    }

    invariant if was_on_track {
      identical(
        @answer(from),
        merged(from[@start..left_end], from[@middle..right_end]) + to[back - taken..@end],
      )
    }

    is_right_first = from[right].is_before(from[left], @are_slots_rising)
    from[if is_right_first { right } else { left }].move_to(edit to[front + taken])
    right += Int(is_right_first)
    left += Int(not is_right_first)

    proof if was_on_track {
      merging_from_the_back(from[@start..left_end], from[@middle..right_end])
    }

    is_left_last = from[right_end - 1].is_before(from[left_end - 1], @are_slots_rising)
    from[if is_left_last { left_end - 1 } else { right_end - 1 }].move_to(edit to[back - 1 - taken])
    left_end -= Int(is_left_last)
    right_end -= Int(not is_left_last)
  }

  (@left, @right, @left_end, @right_end) = (left, right, left_end, right_end)
}

// Takes `count` rows from the front, even if a run ends on the way.
inline fn Merge.merge_front<K: Plain + Ordered + Key, V: Plain>(
  edit self,
  from: [Row<K, V>],
  edit to: [Row<K, V>],
  count: Size,
) {
  require @end <= from.size, @end <= to.size, count <= @steps_left()
  spec was_on_track = (old self).is_on_track(from, old to)
  claim if was_on_track { @is_on_track(from, to) }
  claim identical(to[..@start], (old to)[..@start])
  claim @front() == (old self).front() + count
  claim Row.is_before.calls.size <= count and Row.move_to.calls.size == count

  front = @front()
  var left = @left, right = @right
  for taken in 0..count {
    invariant Row.is_before.calls.size <= taken and Row.move_to.calls.size == taken

    // What's been written, followed by the merge of what hasn't been read, is the answer.
    invariant if was_on_track {
      identical(
        @answer(from),
        to[@start..front + taken] + merged(from[left..@middle], from[right..@end]),
      )
    }

    is_right_first =
      left == @middle or (right < @end and from[right].is_before(from[left], @are_slots_rising))
    from[if is_right_first { right } else { left }].move_to(edit to[front + taken])
    right += Int(is_right_first)
    left += Int(not is_right_first)
  }

  (@left, @right) = (left, right)
}

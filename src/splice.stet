// A pausable merge of the changed slots' rows into the last finished order, which passes over that
// order's out-of-date rows. It takes one step for each row of either, whatever the keys are.

import ./row { Row }
import ./runs { merged }
import ./slot_set { SlotSet }

pub type Splice {
  // The next row of the old order, and the next of the fresh rows.
  next_old: Size,
  next_fresh: Size,
  // How many rows have been written.
  pub readonly size: Size,
}

pub fn Splice.new() -> Splice { Splice { next_old: 0, next_fresh: 0, size: 0 } }

// The rows that are still up to date.
pub spec fn unchanged_rows<K: Plain + Ordered + Key, V: Plain>(
  rows: [Row<K, V>],
  changed: [Size],
) -> [Row<K, V>] {
  rows.filter(row => not changed.has(row.slot))
}

proof fn first_unchanged_row<K: Plain + Ordered + Key, V: Plain>(
  rows: [Row<K, V>],
  changed: [Size],
) {
  require rows.size > 0

  spec rest = unchanged_rows(rows[1..], changed)
  claim identical(
    unchanged_rows(rows, changed),
    if changed.has(rows[0].slot) { rest } else { [rows[0]] + rest },
  )
}

pub spec fn Splice.is_new(self) -> Bool { @next_old == 0 and @next_fresh == 0 and @size == 0 }

pub spec fn Splice.steps_taken(self) -> Int { @next_old + @next_fresh }

// The cursors are in range, and the whole result fits in a buffer of this size.
pub spec fn Splice.is_in_range<K: Plain + Ordered + Key, V: Plain>(
  self,
  order: [Row<K, V>],
  changed: [Size],
  fresh_size: Int,
  capacity: Int,
) -> Bool {
  @next_old <= order.size
    and @next_fresh <= fresh_size
    and @size + unchanged_rows(order[@next_old..], changed).size + fresh_size - @next_fresh
      <= capacity
}

// What's been written, followed by the merge of what hasn't been read, is the answer.
pub spec fn Splice.is_on_track<K: Plain + Ordered + Key, V: Plain>(
  self,
  order: [Row<K, V>],
  changed: [Size],
  fresh: [Row<K, V>],
  to: [Row<K, V>],
) -> Bool {
  @next_old <= order.size
    and @next_fresh <= fresh.size
    and @size <= to.size
    and identical(
      merged(unchanged_rows(order, changed), fresh),
      to[..@size] + merged(unchanged_rows(order[@next_old..], changed), fresh[@next_fresh..]),
    )
}

// Takes as many steps as are allowed and needed, and returns how many that was.
//
// `is_on_track` can't be a `proved require`, for the same reason as in `Merge.advance`.
pub fn Splice.advance<K: Plain + Ordered + Key, V: Plain>(
  edit self,
  order: [Row<K, V>],
  changed: SlotSet,
  fresh: [Row<K, V>],
  edit to: [Row<K, V>],
  allowance: Size,
) -> Size {
  proved require @is_in_range(order, changed.items(), fresh.size, to.size)
  spec was_on_track = (old self).is_on_track(order, changed.items(), fresh, old to)
  claim if was_on_track { @is_on_track(order, changed.items(), fresh, to) }
  claim @is_in_range(order, changed.items(), fresh.size, to.size)
  claim result == min(allowance, order.size + fresh.size - (old self).steps_taken())
  claim @steps_taken() == (old self).steps_taken() + result
  claim if was_on_track and result < allowance {
    identical(to[..@size], merged(unchanged_rows(order, changed.items()), fresh))
  }

  claim Row.is_before.calls.size <= result and Row.move_to.calls.size <= result
  claim SlotSet.has.calls.size <= result

  steps = min(allowance, order.size - @next_old + fresh.size - @next_fresh)
  var next_old = @next_old, next_fresh = @next_fresh, size = @size
  for taken in 0..steps {
    invariant next_old + next_fresh == @steps_taken() + taken
    invariant Splice { next_old, next_fresh, size }.is_in_range(
      order,
      changed.items(),
      fresh.size,
      to.size,
    )
    invariant if was_on_track {
      Splice { next_old, next_fresh, size }.is_on_track(order, changed.items(), fresh, to)
    }

    invariant Row.is_before.calls.size <= taken and Row.move_to.calls.size <= taken
    invariant SlotSet.has.calls.size <= taken

    proof if next_old < order.size { first_unchanged_row(order[next_old..], changed.items()) }
    has_old = next_old < order.size
    if has_old and changed.has(order[next_old].slot) {
      next_old += 1
      continue
    }

    if not has_old or (next_fresh < fresh.size and fresh[next_fresh].is_before(order[next_old])) {
      fresh[next_fresh].move_to(edit to[size])
      next_fresh += 1
    } else {
      order[next_old].move_to(edit to[size])
      next_old += 1
    }

    size += 1
  }

  (@next_old, @next_fresh, @size) = (next_old, next_fresh, size)
  steps
}

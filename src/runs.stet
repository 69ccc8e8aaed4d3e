// What merging means, stated without cursors or pauses. Only proofs use this module.
//
// `prepending_keeps_order` and `order_is_transitive` are only needed for an importer's keys that
// have arrays in them, so don't prune their steps. test/key_types.py checks that those are proved.

import ./row { Row, is_ordered }

// The textbook merge.
pub spec fn merged<K: Plain + Ordered + Key, V: Plain>(
  left: [Row<K, V>],
  right: [Row<K, V>],
) -> [Row<K, V>] {
  decreases left.size + right.size
  claim result.size == left.size + right.size

  if left.size == 0 { return right }
  if right.size == 0 { return left }
  if right[0].precedes(left[0]) {
    [right[0]] + merged(left, right[1..])
  } else {
    [left[0]] + merged(left[1..], right)
  }
}

// No slot is in both, and if the slots are rising, those on the left are the lower ones.
pub spec fn are_apart<K: Plain + Ordered + Key, V: Plain>(
  left: [Row<K, V>],
  right: [Row<K, V>],
  rising: Bool,
) -> Bool {
  every a in left {
    every b in right { a.slot < b.slot or (a.slot > b.slot and not rising) }
  }
}

pub proof fn merging_keeps_rows<K: Plain + Ordered + Key, V: Plain>(
  left: [Row<K, V>],
  right: [Row<K, V>],
) {
  decreases left.size + right.size
  claim is_permutation(merged(left, right), left + right)

  if left.size > 0 and right.size > 0 {
    merging_keeps_rows(left, right[1..])
    merging_keeps_rows(left[1..], right)
  }
}

pub proof fn merging_keeps_order<K: Plain + Ordered + Key, V: Plain>(
  left: [Row<K, V>],
  right: [Row<K, V>],
) {
  require is_ordered(left), is_ordered(right), are_apart(left, right, false)
  decreases left.size + right.size
  claim is_ordered(merged(left, right))

  if left.size > 0 and right.size > 0 {
    if right[0].precedes(left[0]) {
      merging_keeps_order(left, right[1..])
      prepending_keeps_order(right[0], merged(left, right[1..]))
    } else {
      merging_keeps_order(left[1..], right)
      prepending_keeps_order(left[0], merged(left[1..], right))
    }
  }
}

proof fn prepending_keeps_order<K: Plain + Ordered + Key, V: Plain>(
  first: Row<K, V>,
  rows: [Row<K, V>],
) {
  require is_ordered(rows), rows.size > 0, first.precedes(rows[0])
  claim is_ordered([first] + rows)

  prove every row in rows { first.precedes(row) }
}

// Ordered runs can be merged from the back too, with the same result.
pub proof fn merging_from_the_back<K: Plain + Ordered + Key, V: Plain>(
  left: [Row<K, V>],
  right: [Row<K, V>],
) {
  require is_ordered(left), is_ordered(right), left.size > 0, right.size > 0
  decreases left.size + right.size
  claim identical(
    merged(left, right),
    if right[right.size - 1].precedes(left[left.size - 1]) {
      merged(left[..left.size - 1], right) + [left[left.size - 1]]
    } else {
      merged(left, right[..right.size - 1]) + [right[right.size - 1]]
    },
  )

  if right[0].precedes(left[0]) {
    right[0].order_is_transitive(left[0], left[left.size - 1])
    if right.size > 1 { merging_from_the_back(left, right[1..]) }
  } else {
    right[0].order_is_transitive(right[right.size - 1], left[0])
    if left.size > 1 { merging_from_the_back(left[1..], right) }
  }
}

// The rows are cut into runs of this width, each of them in order and with slots of its own.
pub spec fn is_in_runs<K: Plain + Ordered + Key, V: Plain>(
  rows: [Row<K, V>],
  width: Int,
  rising: Bool,
) -> Bool {
  decreases rows.size

  if width < 1 or rows.size <= width { return is_ordered(rows) }
  is_ordered(rows[..width])
    and are_apart(rows[..width], rows[width..], rising)
    and is_in_runs(rows[width..], width, rising)
}

// The output of one pass, which merges each pair of runs.
pub spec fn after_pass<K: Plain + Ordered + Key, V: Plain>(
  rows: [Row<K, V>],
  width: Int,
) -> [Row<K, V>] {
  decreases rows.size
  claim result.size == rows.size

  if width < 1 or rows.size == 0 { return rows }
  middle = min(width, rows.size)
  end = min(2 * width, rows.size)
  merged(rows[..middle], rows[middle..end]) + after_pass(rows[end..], width)
}

pub proof fn first_two_runs<K: Plain + Ordered + Key, V: Plain>(
  rows: [Row<K, V>],
  width: Int,
  rising: Bool,
) {
  require width >= 1, is_in_runs(rows, width, rising)

  spec middle = min(width, rows.size)
  spec end = min(2 * width, rows.size)
  claim is_ordered(rows[..middle]) and is_ordered(rows[middle..end])
  claim are_apart(rows[..middle], rows[middle..end], rising)
    and are_apart(rows[..end], rows[end..], rising)
  claim is_in_runs(rows[end..], width, rising)
}

pub proof fn a_pass_keeps_rows<K: Plain + Ordered + Key, V: Plain>(rows: [Row<K, V>], width: Int) {
  decreases rows.size
  claim is_permutation(after_pass(rows, width), rows)

  if width >= 1 and rows.size > 0 {
    middle = min(width, rows.size)
    end = min(2 * width, rows.size)
    merging_keeps_rows(rows[..middle], rows[middle..end])
    a_pass_keeps_rows(rows[end..], width)
  }
}

pub proof fn a_pass_doubles_runs<K: Plain + Ordered + Key, V: Plain>(
  rows: [Row<K, V>],
  width: Int,
  rising: Bool,
) {
  require width >= 1, is_in_runs(rows, width, rising)
  decreases rows.size
  claim is_in_runs(after_pass(rows, width), 2 * width, rising)

  if rows.size > 0 {
    middle = min(width, rows.size)
    end = min(2 * width, rows.size)
    merging_keeps_order(rows[..middle], rows[middle..end])
    merging_keeps_rows(rows[..middle], rows[middle..end])
    a_pass_keeps_rows(rows[end..], width)
    a_pass_doubles_runs(rows[end..], width, rising)
    prove are_apart(
      merged(rows[..middle], rows[middle..end]),
      after_pass(rows[end..], width),
      rising,
    )
  }
}

pub spec fn has_distinct_slots<K: Plain + Ordered + Key, V: Plain>(
  rows: [Row<K, V>],
  rising: Bool,
) -> Bool {
  every j in 0..rows.size {
    every i in 0..j {
      rows[i].slot < rows[j].slot or (rows[i].slot > rows[j].slot and not rising)
    }
  }
}

pub proof fn single_rows_are_runs<K: Plain + Ordered + Key, V: Plain>(
  rows: [Row<K, V>],
  rising: Bool,
) {
  require has_distinct_slots(rows, rising)
  decreases rows.size
  claim is_in_runs(rows, 1, rising)

  if rows.size > 1 { single_rows_are_runs(rows[1..], rising) }
}

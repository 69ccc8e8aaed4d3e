// Why an update ends with the right order: the old order's unchanged rows and the changed slots'
// rows together are each of the table's rows, once. Only proofs use this module.

import ./row { Row, is_ordered, rows_in }
import ./runs { has_distinct_slots, merged, merging_keeps_order, merging_keeps_rows, are_apart }
import ./slots { Slots, are_in_place, picked }
import ./splice { unchanged_rows }

spec fn holds<K: Plain + Ordered + Key, V: Plain>(slots: [Row<K, V>?], row: Row<K, V>) -> Bool {
  row.slot < slots.size and identical(slots[row.slot], some(row))
}

proof fn each_row_is_there_once<K: Plain + Ordered + Key, V: Plain>(
  slots: [Row<K, V>?],
  row: Row<K, V>,
) {
  require are_in_place(slots)
  decreases slots.size
  claim rows_in(slots).count_of(row) == Int(holds(slots, row))

  if slots.size > 0 { each_row_is_there_once(slots[..slots.size - 1], row) }
}

proof fn each_picked_row_is_there_once<K: Plain + Ordered + Key, V: Plain>(
  slots: [Row<K, V>?],
  numbers: [Size],
  row: Row<K, V>,
) {
  require are_in_place(slots), numbers.all_distinct(number => number)
  decreases numbers.size
  claim rows_in(picked(slots, numbers)).count_of(row)
    == Int(numbers.has(row.slot) and holds(slots, row))

  if numbers.size > 0 {
    earlier = numbers[..numbers.size - 1]
    each_picked_row_is_there_once(slots, earlier, row)
  }
}

pub proof fn picked_slots_differ<K: Plain + Ordered + Key, V: Plain>(
  slots: [Row<K, V>?],
  numbers: [Size],
) {
  require are_in_place(slots), numbers.all_distinct(number => number)
  decreases numbers.size
  claim has_distinct_slots(rows_in(picked(slots, numbers)), rising: false)
  claim every row in rows_in(picked(slots, numbers)) { numbers.has(row.slot) }

  if numbers.size > 0 {
    earlier = numbers[..numbers.size - 1]
    picked_slots_differ(slots, earlier)
  }
}

pub proof fn splicing_keeps_rows<K: Plain + Ordered + Key, V: Plain>(
  slots: Slots<K, V>,
  order: [Row<K, V>],
) {
  require is_permutation(order, rows_in(slots.settled_contents()))

  spec both = unchanged_rows(order, slots.changed.items()) + rows_in(slots.changed_contents())
  claim is_permutation(both, rows_in(slots.contents())) and both.size <= slots.contents().size

  // A row is in the first part if its slot hasn't changed, and otherwise in the second.
  all = rows_in(slots.contents())
  prove every row in both + all { both.count_of(row) == all.count_of(row) } by {
    each_row_is_there_once(slots.settled_contents(), row)
    each_picked_row_is_there_once(slots.contents(), slots.changed.items(), row)
  }
}

pub proof fn splicing_keeps_order<K: Plain + Ordered + Key, V: Plain>(
  slots: Slots<K, V>,
  order: [Row<K, V>],
  fresh: [Row<K, V>],
) {
  require is_ordered(order), is_permutation(order, rows_in(slots.settled_contents()))
  require is_ordered(fresh), is_permutation(fresh, rows_in(slots.changed_contents()))

  spec kept = unchanged_rows(order, slots.changed.items())
  claim is_ordered(merged(kept, fresh))
  claim is_permutation(merged(kept, fresh), rows_in(slots.contents()))

  picked_slots_differ(slots.contents(), slots.changed.items())

  // No kept row is from a changed slot, and every fresh row is, so the merge has no ties.
  prove are_apart(kept, fresh, rising: false)
  merging_keeps_order(kept, fresh)
  merging_keeps_rows(kept, fresh)
  splicing_keeps_rows(slots, order)
}

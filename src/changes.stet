// A bounded list of changes that is filled, and then applied from its oldest change to its newest.

import ./memory { resident_list }
import ./row { Row, rows_in }
import ./slots { Change, Slots }

// The changes that haven't been applied are those in applied..end.
pub type ChangeList<K: Plain + Ordered + Key, V: Plain> {
  changes: List<Change<K, V>>,
  applied: Size,
  end: Size,
}
  claim @applied <= @end <= @changes.size and (@applied < @end or @end == 0)

pub spec fn ChangeList.capacity(self) -> Int { @changes.size }

pub spec fn ChangeList.pending(self) -> [Change<K, V>] { @changes[@applied..@end] }

pub spec fn ChangeList.is_partly_applied(self) -> Bool { @applied > 0 }

// A `proved require` uses this, so it mustn't call ordinary code such as `Change.slot`.
// test/importer.sh checks that.
pub spec fn ChangeList.fits(self, slot_count: Int) -> Bool {
  every at in @applied..@end { @changes[at].fits(slot_count) }
}

// What the slots hold after these changes have been made in order.
pub spec fn after_changes<K: Plain + Ordered + Key, V: Plain>(
  slots: [Row<K, V>?],
  changes: [Change<K, V>],
) -> [Row<K, V>?] {
  decreases changes.size
  claim result.size == slots.size

  if changes.size == 0 { slots } else { after_changes(changes[0].made_to(slots), changes[1..]) }
}

pub proof fn newest_change_is_last<K: Plain + Ordered + Key, V: Plain>(
  slots: [Row<K, V>?],
  changes: [Change<K, V>],
  newest: Change<K, V>,
) {
  decreases changes.size
  claim identical(
    after_changes(slots, changes + [newest]),
    newest.made_to(after_changes(slots, changes)),
  )

  if changes.size > 0 {
    newest_change_is_last(changes[0].made_to(slots), changes[1..], newest)
  }
}

pub proof fn each_change_adds_at_most_a_row<K: Plain + Ordered + Key, V: Plain>(
  slots: [Row<K, V>?],
  changes: [Change<K, V>],
) {
  decreases changes.size
  claim rows_in(after_changes(slots, changes)).size <= rows_in(slots).size + changes.size

  if changes.size > 0 {
    each_change_adds_at_most_a_row(changes[0].made_to(slots), changes[1..])
  }
}

pub fn ChangeList.new(capacity: Size) -> ChangeList<K, V> {
  ChangeList { changes: resident_list(capacity, :remove(0)), applied: 0, end: 0 }
}

pub fn ChangeList.size(self) -> Size { @end - @applied }

pub fn ChangeList.is_full(self) -> Bool { @end == @changes.size }

pub fn ChangeList.push(edit self, change: Change<K, V>) {
  require not @is_full()
  claim identical(@pending(), (old self).pending() + [change])

  @changes[@end] = change
  @end += 1
}

// Applies as many changes as are allowed, at one step each, and returns how many that was. The list
// gets its room back once all of them have been applied.
pub fn ChangeList.apply_to(edit self, edit slots: Slots<K, V>, allowance: Size) -> Size {
  proved require @fits(slots.contents().size)
  claim result == min(allowance, (old self).size()) and @size() == (old self).size() - result
  claim slots.contents().size == (old slots).contents().size
    and slots.filled <= old slots.filled + result
  claim identical(
    after_changes(slots.contents(), @pending()),
    after_changes((old slots).contents(), (old self).pending()),
  )
  claim identical(slots.settled_contents(), (old slots).settled_contents())
    and slots.changed.size <= old slots.changed.size + result
  claim Slots.apply.calls.size == result
  claim if result == 0 { identical(slots, old slots) }
  claim @fits(slots.contents().size) and @capacity() == (old self).capacity()

  count = min(allowance, @size())
  for done in 0..count {
    invariant identical(
      after_changes(slots.contents(), @changes[@applied + done..@end]),
      after_changes((old slots).contents(), @pending()),
    )

    slots.apply(@changes[@applied + done])
  }

  @applied += count
  if @applied == @end { (@applied, @end) = (0, 0) }
  count
}

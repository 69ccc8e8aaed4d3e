// A bounded list of the changes that haven't reached the slots, from the oldest to the newest. A
// round takes all that are waiting when it starts, and newer ones wait behind those.

import ./memory { resident_list }
import ./row { Row, rows_in }
import ./slots { Change, Slots }

// It's a ring that begins at `first`, with the running round's changes and then the waiting ones.
pub type ChangeList<K: Plain + Ordered + Key, V: Plain> {
  changes: List<Change<K, V>>,
  first: Size,
  pub readonly taken_count: Size,
  pub readonly waiting_count: Size,
}
  claim @taken_count + @waiting_count <= @changes.size and @first < max(@changes.size, 1)

pub spec fn ChangeList.capacity(self) -> Int { @changes.size }

// The running round's changes that haven't been applied.
pub spec fn ChangeList.taken(self) -> [Change<K, V>] { @unrolled()[..@taken_count] }

pub spec fn ChangeList.waiting(self) -> [Change<K, V>] {
  @unrolled()[@taken_count..@taken_count + @waiting_count]
}

spec fn ChangeList.unrolled(self) -> [Change<K, V>] { @changes[@first..] + @changes[..@first] }

// A `proved require` uses this, so it mustn't call ordinary code such as `Change.slot`.
// test/strictest_caller.py checks that.
pub spec fn ChangeList.fits(self, slot_count: Int) -> Bool {
  every change in @changes { change.fits(slot_count) }
}

// What the slots hold after these changes have been made in order.
pub spec fn after_changes<K: Plain + Ordered + Key, V: Plain>(
  slots: [Row<K, V>?],
  changes: [Change<K, V>],
) -> [Row<K, V>?] {
  decreases changes.size
  claim result.size == slots.size

  if changes.size == 0 { slots } else { after_changes(changes[0].made_to(slots), changes[1..]) }
}

pub proof fn newest_change_is_last<K: Plain + Ordered + Key, V: Plain>(
  slots: [Row<K, V>?],
  changes: [Change<K, V>],
  newest: Change<K, V>,
) {
  decreases changes.size
  claim identical(
    after_changes(slots, changes + [newest]),
    newest.made_to(after_changes(slots, changes)),
  )

  if changes.size > 0 {
    newest_change_is_last(changes[0].made_to(slots), changes[1..], newest)
  }
}

pub proof fn applying_in_parts<K: Plain + Ordered + Key, V: Plain>(
  slots: [Row<K, V>?],
  older: [Change<K, V>],
  newer: [Change<K, V>],
) {
  decreases older.size
  claim identical(
    after_changes(slots, older + newer),
    after_changes(after_changes(slots, older), newer),
  )

  if older.size > 0 {
    applying_in_parts(older[0].made_to(slots), older[1..], newer)
  }
}

pub proof fn each_change_adds_at_most_a_row<K: Plain + Ordered + Key, V: Plain>(
  slots: [Row<K, V>?],
  changes: [Change<K, V>],
) {
  decreases changes.size
  claim rows_in(after_changes(slots, changes)).size <= rows_in(slots).size + changes.size

  if changes.size > 0 {
    each_change_adds_at_most_a_row(changes[0].made_to(slots), changes[1..])
  }
}

pub fn ChangeList.new(capacity: Size) -> ChangeList<K, V> {
  changes = resident_list(capacity, Change<K, V>.remove(0))
  ChangeList { changes, first: 0, taken_count: 0, waiting_count: 0 }
}

// Where the change is that has this many older ones.
fn ChangeList.place(self, older: Size) -> Size {
  require older <= @changes.size

  at = @first + older
  if at < @changes.size { at } else { at - @changes.size }
}

pub fn ChangeList.push(edit self, change: Change<K, V>) {
  proved require @taken_count + @waiting_count < @changes.size
  claim identical(@waiting(), (old self).waiting() + [change])
  claim identical(@taken(), (old self).taken())

  @changes[@place(@taken_count + @waiting_count)] = change
  @waiting_count += 1
}

// Gives every waiting change to a round that's starting.
pub fn ChangeList.take_waiting(edit self) {
  require @taken_count == 0
  claim identical(@taken(), (old self).waiting()) and @waiting_count == 0

  (@taken_count, @waiting_count) = (@waiting_count, 0)
}

// Makes the changes that a canceled round hasn't applied wait again, ahead of the others.
pub fn ChangeList.give_back(edit self) {
  claim identical(@waiting(), (old self).taken() + (old self).waiting()) and @taken_count == 0

  (@taken_count, @waiting_count) = (0, @taken_count + @waiting_count)
}

// Applies as many of the round's changes as are allowed, at one step each, and returns how many
// that was.
pub fn ChangeList.apply_to(edit self, edit slots: Slots<K, V>, allowance: Size) -> Size {
  proved require @fits(slots.contents().size)
  claim result == min(allowance, old @taken_count) and @taken_count == old @taken_count - result
  claim identical(@waiting(), (old self).waiting())
  claim slots.contents().size == (old slots).contents().size
    and slots.filled <= old slots.filled + result
  claim identical(
    after_changes(slots.contents(), @taken()),
    after_changes((old slots).contents(), (old self).taken()),
  )
  claim identical(slots.settled_contents(), (old slots).settled_contents())
    and slots.changed.size <= old slots.changed.size + result
  claim Slots.apply.calls.size == result
  claim if result == 0 { identical(slots, old slots) }
  claim @fits(slots.contents().size) and @capacity() == (old self).capacity()

  count = min(allowance, @taken_count)
  for done in 0..count {
    invariant identical(
      after_changes(slots.contents(), @taken()[done..]),
      after_changes((old slots).contents(), @taken()),
    )

    slots.apply(@changes[@place(done)])
  }

  (@first, @taken_count) = (@place(count), @taken_count - count)
  count
}

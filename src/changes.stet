// A bounded list of changes that is filled, and then applied from its oldest change to its newest.

import ./slots { Change, Slots }

// The changes that haven't been applied are those in applied..end.
pub type ChangeList<K: Plain + Ordered + Key, V: Plain> {
  changes: List<Change<K, V>>,
  applied: Size,
  end: Size,
}

pub fn ChangeList.new(capacity: Size) -> ChangeList<K, V> {
  ChangeList { changes: List.filled(capacity, :remove(0)), applied: 0, end: 0 }
}

pub fn ChangeList.size(self) -> Size { @end - @applied }

pub fn ChangeList.is_full(self) -> Bool { @end == @changes.size }

pub fn ChangeList.push(edit self, change: Change<K, V>) {
  require not @is_full()

  @changes[@end] = change
  @end += 1
}

// Applies as many changes as are allowed, at one step each, and returns how many that was. The list
// gets its room back once all of them have been applied.
pub fn ChangeList.apply_to(edit self, edit slots: Slots<K, V>, allowance: Size) -> Size {
  count = min(allowance, @size())
  for change in @changes[@applied..@applied + count] { slots.apply(change) }
  @applied += count
  if @applied == @end { (@applied, @end) = (0, 0) }
  count
}

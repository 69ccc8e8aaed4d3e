// A set of slots that can be added to or searched in a fixed amount of work, and whose members can
// be listed without looking at any other slot.
//
// To empty it, retire each member, and then clear it. A retired member is still a member, so a
// round that's canceled on the way loses none.

import ./memory { resident_list }
import ./sparse_set { SparseSet }

// The members are the first `size` of `members`. The first `retired_count` of them are in
// `retired`, and the others are marked. Using a SparseSet for all of them makes puts and updates
// twice as slow.
pub type SlotSet {
  members: List<Size>,
  marks: List<Bool>,
  retired: SparseSet,
  pub readonly size: Size,
  pub readonly retired_count: Size,
}
  claim @retired_count <= @size <= @members.size
  claim @marks.size == @members.size and @marks.size <= @retired.capacity()
  claim @members[..@size].all_distinct(slot => slot)
  claim every at in 0..@size { @members[at] < @marks.size }
  claim every at in 0..@retired_count { @retired.holds(@members[at]) }
  claim every at in @retired_count..@size { @marks[@members[at]] }
  claim every slot in 0..@marks.size { not @retired.holds(slot) or @members[..@size].has(slot) }
  claim every slot in 0..@marks.size {
    not @marks[slot] or @members[@retired_count..@size].has(slot)
  }

pub spec fn SlotSet.capacity(self) -> Int { @marks.size }

// The members, in the order that they were added.
pub spec fn SlotSet.items(self) -> [Size] {
  claim result.size == @size

  @members[..@size]
}

// Makes an empty set for the slots below `capacity`.
pub fn SlotSet.new(capacity: Size) -> SlotSet {
  claim result.size == 0 and result.capacity() == capacity

  SlotSet {
    members: resident_list(capacity, 0),
    marks: resident_list(capacity, false),
    retired: SparseSet.new(capacity),
    size: 0,
    retired_count: 0,
  }
}

pub fn SlotSet.has(self, slot: Size) -> Bool {
  claim result == @items().has(slot)

  slot < @marks.size and (@is_retired(slot) or @marks[slot])
}

// Only a cancel leaves any member retired while the set is still being added to or searched.
fn SlotSet.is_retired(self, slot: Size) -> Bool {
  require slot < @marks.size

  @retired_count > 0 and @retired.has(slot)
}

pub fn SlotSet.member(self, at: Size) -> Size {
  require at < @size
  claim result == @items()[at] and result < @capacity()

  @members[at]
}

pub fn SlotSet.add(edit self, slot: Size) {
  require slot < @marks.size
  spec before = (old self).items()
  claim @items() == if before.has(slot) { before } else { before + [slot] }
  claim @capacity() == (old self).capacity()

  if @is_retired(slot) { return }

  proof pigeonhole_in_range(@members[..@size], member => member, 0, @marks.size)

  // This doesn't branch on the mark, which is hard to predict.
  if @size < @members.size { @members[@size] = slot }
  @size += Int(not @marks[slot])
  @marks[slot] = true
}

// Gets one more member ready for `clear`.
pub fn SlotSet.retire(edit self) {
  require @retired_count < @size
  claim @items() == (old self).items() and @capacity() == (old self).capacity()
  claim @retired_count == old @retired_count + 1

  slot = @members[@retired_count]
  @marks[slot] = false
  @retired.add(slot)
  @retired_count += 1
}

pub fn SlotSet.clear(edit self) {
  require @retired_count == @size
  claim @size == 0 and @capacity() == (old self).capacity()

  @retired.clear()
  (@size, @retired_count) = (0, 0)
}

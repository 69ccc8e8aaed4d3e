// A set of slots that can be added to or searched in a fixed amount of work, and whose members can
// be listed or removed without looking at any other slot.

import ./memory { resident_list }

// The members are the first `size` of `members`, and they're just the slots that are marked.
pub type SlotSet { members: List<Size>, marks: List<Bool>, pub readonly size: Size }
  claim @size <= @members.size and @marks.size == @members.size
  claim @size == @marks.count(is_marked => is_marked)
  claim @members[..@size].all_distinct(slot => slot)
  claim every at in 0..@size { @members[at] < @marks.size and @marks[@members[at]] }
  claim every slot in 0..@marks.size { not @marks[slot] or @members[..@size].has(slot) }

pub spec fn SlotSet.capacity(self) -> Int { @marks.size }

// The members, in the order that they were added.
pub spec fn SlotSet.items(self) -> [Size] {
  claim result.size == @size

  @members[..@size]
}

// Makes an empty set for the slots below `capacity`.
pub fn SlotSet.new(capacity: Size) -> SlotSet {
  claim result.size == 0 and result.capacity() == capacity

  SlotSet { members: resident_list(capacity, 0), marks: resident_list(capacity, false), size: 0 }
}

pub fn SlotSet.has(self, slot: Size) -> Bool {
  claim result == @items().has(slot)

  slot < @marks.size and @marks[slot]
}

pub fn SlotSet.member(self, at: Size) -> Size {
  require at < @size
  claim result == @items()[at] and result < @capacity()

  @members[at]
}

pub fn SlotSet.add(edit self, slot: Size) {
  require slot < @marks.size
  spec before = (old self).items()
  claim @items() == if before.has(slot) { before } else { before + [slot] }
  claim @capacity() == (old self).capacity()

  // This doesn't branch on the mark, which is hard to predict.
  if @size < @members.size { @members[@size] = slot }
  @size += Int(not @marks[slot])
  @marks[slot] = true
}

// Removes the member that was added last.
pub fn SlotSet.pop(edit self) {
  require @size > 0
  claim @items() == (old self).items()[..old @size - 1] and @capacity() == (old self).capacity()

  @size -= 1
  @marks[@members[@size]] = false
}

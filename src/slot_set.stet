// A set of slots that can be added to, searched or emptied in a fixed amount of work, and whose
// members can be listed without looking at any other slot.

import ./memory { resident_list }

// The members are the first `size` of `members`, and `places` says where each of them is. The place
// of any other slot is left over from before, so it only counts if `members` agrees with it.
pub type SlotSet { members: List<Size>, places: List<Size>, pub readonly size: Size }
  claim @size <= @members.size and @places.size == @members.size
  claim every at in 0..@size { @members[at] < @places.size and @places[@members[at]] == at }

pub spec fn SlotSet.capacity(self) -> Int { @places.size }

// The members, in the order that they were added.
pub spec fn SlotSet.items(self) -> [Size] {
  claim result.size == @size

  @members[..@size]
}

// Makes an empty set for the slots below `capacity`.
pub fn SlotSet.new(capacity: Size) -> SlotSet {
  claim result.size == 0 and result.capacity() == capacity

  SlotSet { members: resident_list(capacity, 0), places: resident_list(capacity, 0), size: 0 }
}

pub fn SlotSet.has(self, slot: Size) -> Bool {
  claim result == @items().has(slot)

  @places.get(slot) is some(place) and place < @size and @members[place] == slot
}

pub fn SlotSet.member(self, at: Size) -> Size {
  require at < @size
  claim result == @items()[at] and result < @capacity()

  @members[at]
}

pub fn SlotSet.add(edit self, slot: Size) {
  require slot < @places.size
  spec before = (old self).items()
  claim @items() == if before.has(slot) { before } else { before + [slot] }
  claim @capacity() == (old self).capacity()

  if @has(slot) { return }
  @members[@size] = slot
  @places[slot] = @size
  @size += 1
}

pub fn SlotSet.clear(edit self) {
  claim @size == 0 and @capacity() == (old self).capacity()

  @size = 0
}

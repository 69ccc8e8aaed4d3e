// A set of slots that can be emptied in a fixed amount of work, however many it has.

import ./memory { resident_list }

const group_size = 64

// A bit for each of the 64 slots that begin at `number * 64`.
data Group { number: Size, bits: u64 }

// The groups that have a member are the first `used` of `groups`, and `positions` says where each
// one is. Emptying the set leaves old positions behind, so one only counts if it leads to its
// group.
pub type SparseSet { groups: List<Group>, positions: List<Size>, used: Size }
  claim @used <= @groups.size and @positions.size == @groups.size
  claim every at in 0..@used {
    @groups[at].number < @positions.size and @positions[@groups[at].number] == at
  }

pub spec fn SparseSet.capacity(self) -> Int { @positions.size * group_size }

pub spec fn SparseSet.holds(self, slot: Int) -> Bool {
  if not (0 <= slot < @capacity()) { return false }
  at = @positions[slot / group_size]
  at < @used
    and @groups[at].number == slot / group_size
    and has_bit(@groups[at].bits, slot % group_size)
}

// Makes an empty set for the slots below `capacity`.
pub fn SparseSet.new(capacity: Size) -> SparseSet {
  claim result.capacity() >= capacity and every slot: Int { not result.holds(slot) }

  count = capacity.ceil_div(group_size)
  SparseSet {
    groups: resident_list(count, Group { number: 0, bits: 0 }),
    positions: resident_list(count, 0),
    used: 0,
  }
}

fn SparseSet.has_group(self, number: Size) -> Bool {
  require number < @positions.size

  @positions[number] < @used and @groups[@positions[number]].number == number
}

fn bit_of(slot: Size) -> u64 { u64(1) << (slot % group_size) }

pub fn SparseSet.has(self, slot: Size) -> Bool {
  proved require slot < @capacity()
  claim result == @holds(slot)

  number = slot / group_size
  @has_group(number) and (@groups[@positions[number]].bits & bit_of(slot)) != 0
}

pub fn SparseSet.add(edit self, slot: Size) {
  proved require slot < @capacity()
  claim every other: Int { @holds(other) == (other == slot or (old self).holds(other)) }
  claim @capacity() == (old self).capacity()

  number = slot / group_size
  if not @has_group(number) {
    // No two groups have the same number, so there's room for this one.
    spec with_new = @groups[..@used] + [Group { number, bits: 0 }]
    proof pigeonhole_in_range(with_new, group => group.number, 0, @groups.size)
    @groups[@used] = Group { number, bits: 0 }
    @positions[number] = @used
    @used += 1
  }

  @groups[@positions[number]].bits |= bit_of(slot)
}

pub fn SparseSet.clear(edit self) {
  claim @capacity() == (old self).capacity() and every slot: Int { not @holds(slot) }

  @used = 0
}

// Some of these share a group, and some have the same place in different groups.
const slots = [0, 1, 63, 64, 65, 128]

type Choice = Int where 0 <= it <= 5
type Call = add(Choice) | retire | clear

test "any calls agree with a plain list" (calls: List<Call>) {
  var set = SlotSet.new(129), plain = List<Size>()
  for call in calls {
    match call {
      :add(choice) => {
        set.add(slots[choice])
        plain.push_unique(slots[choice])
      }
      :retire => if set.retired_count < set.size { set.retire() }
      :clear => {
        while set.retired_count < set.size { set.retire() }
        set.clear()
        plain.clear()
      }
    }

    expect List.filled_by(set.size, at => set.member(at)) == plain
    for slot in 0..=129 { expect set.has(slot) == plain.has(slot) }
  }
}

test "a full set can be added to, emptied and used again" {
  var set = SlotSet.new(3)
  for slot in [0, 1, 2, 1] { set.add(slot) }
  for _ in 0..3 { set.retire() }
  set.clear()
  set.add(2)
  expect set.has(2) and not set.has(0) and not set.has(1)
}

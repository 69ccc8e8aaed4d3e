type SmallSlot = Int where 0 <= it <= 4
type Call = add(SmallSlot) | pop

test "any calls agree with a plain list" (calls: List<Call>) {
  var set = SlotSet.new(5), plain = List<Size>()
  for call in calls {
    match call {
      :add(slot) => {
        set.add(slot)
        plain.push_unique(slot)
      }
      :pop => if plain.pop() is not none { set.pop() }
    }

    expect List.filled_by(set.size, at => set.member(at)) == plain
    for slot in 0..=5 { expect set.has(slot) == plain.has(slot) }
  }
}

test "a full set can be added to, emptied and used again" {
  var set = SlotSet.new(3)
  for slot in [0, 1, 2, 1] { set.add(slot) }
  for _ in 0..3 { set.pop() }
  set.add(2)
  expect set.has(2) and not set.has(0) and not set.has(1)
}

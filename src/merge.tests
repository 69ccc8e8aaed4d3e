// There are few keys, so that ties are common.
type SmallKey = Int where 0 <= it <= 4
type TestRow = Row<Int, ()>

// No real row has this key, so it shows which places haven't been written.
const unwritten = TestRow { slot: 0, key: -1, value: () }

// Merges two sorted runs, and expects a stable sort's answer, with exactly one move for each step.
fn check_merge(left: [Int], right: [Int], allowance: Size, are_slots_rising: Bool) {
  keys = left.sorted() + right.sorted()
  from = List.filled_by(keys.size, slot => TestRow { slot, key: keys[slot], value: () })
  var to = List.filled(from.size, unwritten)
  var merge = Merge.new(0, left.size, from.size, are_slots_rising)
  var moved = 0
  while moved < from.size {
    steps = merge.advance(from, edit to, allowance)
    expect steps == min(allowance, from.size - moved)
    moved += steps
    expect to.count(row => row != unwritten) == moved
    expect merge.steps_left() == from.size - moved
  }

  expect to == from.sorted_by(row => row.key)
}

test "two runs merge the same wherever they pause" (a: List<SmallKey>, b: List<SmallKey>) {
  are_slots_rising = each(true, false)
  (longer, shorter) = if a.size >= b.size { (a, b) } else { (b, a) }
  for allowance in [1, 2, 3, 7, 1000] {
    check_merge(
      longer.map(key => Int(key)),
      shorter.map(key => Int(key)),
      allowance,
      are_slots_rising,
    )
  }
}

test "runs that don't overlap, and runs of one key" {
  allowance = each(1..=9)
  are_slots_rising = each(true, false)
  check_merge([1, 2, 3, 4], [5, 6, 7, 8], allowance, are_slots_rising)
  check_merge([5, 6, 7, 8], [1, 2, 3, 4], allowance, are_slots_rising)
  check_merge([3, 3, 3, 3], [3, 3, 3, 3], allowance, are_slots_rising)
  check_merge([1, 2, 3, 4], [0], allowance, are_slots_rising)
  check_merge([1, 2, 3, 4], [], allowance, are_slots_rising)
}

test "a merge writes only its own part of the buffer" {
  from = [9, 9, 2, 4, 1, 3, 0].map(key => TestRow { slot: 0, key, value: () })
  var to = List.filled(from.size, unwritten)
  var merge = Merge.new(2, 2, from.size, are_slots_rising: each(true, false))
  expect merge.advance(from, edit to, 100) == 4
  expect to.map(row => row.key) == [-1, -1, 1, 2, 3, 4, -1]
}

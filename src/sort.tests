import random

type TestRow = Row<Int, ()>

const blank = TestRow { slot: 0, key: -1, value: () }

// Sorts the keys, and expects a stable sort's answer in exactly the number of steps that was
// stated.
fn check_sort(keys: [Int], allowance: Size) {
  rows = List.filled_by(keys.size, slot => TestRow { slot, key: keys[slot], value: () })
  var sort = MergeSort.new(rows.size + 2, blank), steps_left = steps_to_sort(rows.size)
  sort.load(rows.map(row => some(row)), are_slots_rising: true)
  while steps_left > 0 {
    expect not sort.is_done()
    steps = sort.advance(allowance)
    expect steps == min(allowance, steps_left)
    steps_left -= steps
  }

  expect sort.is_done() and sort.advance(allowance) == 0
  var buffer = List.filled(rows.size + 2, blank)
  expect sort.unload(edit buffer) == rows.size
  expect buffer[..rows.size] == rows.sorted_by(row => row.key)
}

expect [0, 1, 2, 3, 4, 5, 8, 9].map(size => steps_to_sort(size)) == [0, 0, 2, 6, 8, 15, 24, 36]
expect steps_to_sort(1 << 56) == 56 << 56

test "any keys are sorted" (keys: List<Int>, allowance: u8) { check_sort(keys, Int(allowance) + 1) }

test "every table of up to six rows with three keys is sorted" {
  for size in 0..=6 {
    for digits in 0..Int(3).pow(size) {
      keys = List.filled_by(size, place => digits / Int(3).pow(place) % 3)
      for allowance in [1, 2, 5] { check_sort(keys, allowance) }
    }
  }
}

test "every size up to 130 is sorted, whatever order it starts in" {
  var rng = random.new(1)
  for size in 0..=130 {
    allowance = 1 + rng.below(40)
    check_sort(List.filled_by(size, _ => rng.below(20)), allowance)
    check_sort(List.filled_by(size, at => at), allowance)
    check_sort(List.filled_by(size, at => -at), allowance)
  }
}

test "rows can be loaded in parts, and empty slots are skipped" {
  var sort = MergeSort.new(4, blank), buffer = List.filled(4, blank)
  sort.load([some(TestRow { ..blank, key: 7 }), none], are_slots_rising: true)
  sort.load([none, some(TestRow { ..blank, key: 5 })], are_slots_rising: true)
  expect sort.advance(9) == 2 and sort.unload(edit buffer) == 2
  expect buffer[..2].map(row => row.key) == [5, 7] and sort.size == 0
}

test "equal keys end in the order of their slots, whatever order they were loaded in" {
  var rng = random.new(1)
  for size in 0..=70 {
    var rows = List.filled_by(size, slot => TestRow { slot, key: rng.below(3), value: () })
    rng.shuffle(edit rows)
    var sort = MergeSort.new(size, blank), buffer = List.filled(size, blank)
    sort.load(rows.map(row => some(row)), are_slots_rising: false)
    while not sort.is_done() { _ = sort.advance(1 + rng.below(40)) }
    expect sort.unload(edit buffer) == size
    expect buffer == rows.sorted_by(row => (row.key, row.slot))
  }
}

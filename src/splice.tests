// There are few keys, so that ties are common.
type SmallKey = Int where 0 <= it <= 3
type TestRow = Row<Int, ()>

// What a slot had in the old order, and what has been done to it since.
data History { old_key: SmallKey?, change: Change? }
type Change = put(SmallKey) | remove

// No real row has this key, so it shows which places haven't been written.
const unwritten = TestRow { slot: 0, key: -1, value: () }

fn in_order(rows: [TestRow]) -> List<TestRow> { rows.sorted_by(row => (row.key, row.slot)) }

// Expects the rows that the slots end up with, in one step for each old row and each fresh one.
fn check_splice(histories: [History], allowance: Size) {
  var order = List<TestRow>(), fresh = List<TestRow>(), answer = List<TestRow>()
  var changed = SlotSet.new(histories.size)
  for slot, history in histories {
    if history.change is not none { changed.add(slot) }
    if history.change is some(:put(key)) { fresh.push(TestRow { slot, key, value: () }) }
    key = history.old_key else continue
    order.push(TestRow { slot, key, value: () })
    if history.change is none { answer.push(TestRow { slot, key, value: () }) }
  }

  (order, fresh, answer) = (in_order(order), in_order(fresh), in_order(answer + fresh))
  var splice = Splice.new(), to = List.filled(answer.size, unwritten)
  var steps_left = order.size + fresh.size
  while steps_left > 0 {
    size_before = splice.size
    steps = splice.advance(order, changed, fresh, edit to, allowance)
    expect steps == min(allowance, steps_left)
    expect to.count(row => row != unwritten) == splice.size and splice.size <= size_before + steps
    steps_left -= steps
  }

  expect to == answer and splice.advance(order, changed, fresh, edit to, allowance) == 0
}

test "any changes are spliced in the same wherever they pause" (histories: List<History>) {
  for allowance in [1, 2, 7, 1000] { check_splice(histories, allowance) }
}

test "a fresh row goes between old rows with the same key, by its slot" {
  kept = History { old_key: 1, change: none }
  check_splice([kept, History { old_key: each(none, 0, 1, 2), change: :put(1) }, kept], 1)
}

test "every row can be out of date" {
  check_splice(List.filled(3, History { old_key: 1, change: each(Change.remove, :put(0)) }), 2)
}

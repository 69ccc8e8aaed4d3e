// Brings a table to some stage of its life, and makes one call there. test/cost.py measures the
// work that this takes.

import ticksort { Change, Limits, Row, Table }

type Keys = mixed | rising | falling | equal

// One slot in every `spacing` has a row. `is_update` is the kind of the second round. If
// that `follows_cancel`, a canceled round has applied its changes and retired their marks.
data Plan {
  limits: Limits,
  keys: Keys = :mixed,
  spacing: Int = 1,
  is_update: Bool = false,
  follows_cancel: Bool = false,
}

// These come in order. The first round publishes the rows while the waiting list fills up.
// `ticked(n)` is after n ticks of the second round, with room for one more change to wait.
// `canceled(n)` is after canceling it there.
type Stage = made | filled | between_rounds | ticked(Int) | canceled(Int)

// The first four aren't calls of the package. The others are measured against them.
type Call =
  | nothing
  | compare_rows
  | copy_row
  | read_every_row
  | tick
  | start
  | start_update
  | cancel
  | put
  | remove
  | put_in_no_slot
  | slot
  | rows
  | waiting_count
  | free_places
  | is_round_due
  | next_round
  | next_update
  | percent
  | worst_case
  | work_for
  | update_work_for

pub fn small_row(slot: Size, key: Int) -> Row<Int, Int> { Row { slot, key, value: 0 } }

// One copy of the first, or one comparison of the second, costs far more than the rest of a step.
pub fn wide_value(slot: Size, key: Int) -> Row<Int, [Int; 2000]> {
  Row { slot, key, value: [0; 2000] }
}

pub fn wide_key(slot: Size, key: Int) -> Row<([Int; 500], Int), ()> {
  Row { slot, key: ([0; 500], key), value: () }
}

pub fn every_stage(plan: Plan) -> List<Stage> {
  limits = plan.limits
  most = if plan.is_update {
    limits.update_work_for(limits.slots, limits.waiting)
  } else {
    limits.work_for(limits.slots, limits.waiting)
  }

  with_ticks(List.filled_by(most.ticks + 1, ticks => ticks))
}

// For a full table, the stages just before each phase or pass of a round begins or ends.
pub fn turning_points(plan: Plan) -> List<Stage> {
  limits = plan.limits
  var steps = List<Int>(), ticks: List<Int> = [0]
  if plan.is_update {
    // Each phase or pass takes a step for each change, and the splice also one for each row.
    last = limits.update_work_for(limits.slots, limits.waiting).steps
    spliced = last - 1 - limits.waiting
    for step in limits.waiting..spliced - limits.slots by limits.waiting { steps.push(step) }
    steps.extend([spliced, last])
  } else {
    last = limits.work_for(limits.slots, limits.waiting).steps
    for step in limits.waiting..=last by limits.slots { steps.push(step) }
  }

  for step in steps {
    ticks.push_unique(max(step - 1, 0) / limits.allowance)
    ticks.push_unique(step / limits.allowance)
  }

  with_ticks(ticks)
}

// The second round is canceled at each of its turning points.
pub fn cancel_points(plan: Plan) -> List<Stage> {
  turning_points(plan).map(stage => if stage is :ticked(ticks) { :canceled(ticks) } else { stage })
}

fn with_ticks(ticks: [Int]) -> List<Stage> {
  [Stage.made, :filled, :between_rounds] + ticks.map(count => Stage.ticked(count))
}

// Returns the steps that the call took, and how many of those were changes.
pub fn call_at<K: Plain + Ordered + Key, V: Plain>(
  plan: Plan,
  row_for: fn(Size, Int) -> Row<K, V>,
  stage: Stage,
  call: Call,
) -> (Int, Int) {
  var table = table_at(plan, row_for, stage)
  limits = plan.limits
  var pair = List.filled_by(2, slot => row_for(slot, slot))
  put = Change<K, V>.put(row_for(limits.slots / 2, 0))
  stray = Change<K, V>.put(row_for(limits.slots, 0))
  steps_before = table.progress.used.steps
  match call {
    :nothing => {}
    :compare_rows => _ = pair[0].key < pair[1].key
    :copy_row => pair[0] = pair[1]
    :read_every_row => _ = table.rows().count(row => row.slot > 0)
    :tick => _ = table.tick()
    :start => _ = table.start() catch _ {}
    :start_update => _ = table.start_update() catch _ {}
    :cancel => _ = table.cancel()
    :put => table.submit(put) catch _ {}
    :remove => table.submit(:remove(limits.slots / 2)) catch _ {}
    :put_in_no_slot => table.submit(stray) catch _ {}
    :slot => _ = put.slot()
    :rows => _ = table.rows()
    :waiting_count => _ = table.waiting_count()
    :free_places => _ = table.free_places()
    :is_round_due => _ = table.is_round_due()
    :next_round => _ = table.next_round()
    :next_update => _ = table.next_update()
    :percent => _ = table.progress.percent()
    :worst_case => _ = limits.worst_case()
    :work_for => _ = limits.work_for(limits.slots, limits.waiting)
    :update_work_for => _ = limits.update_work_for(limits.slots, limits.waiting)
  }

  steps = table.progress.used.steps - steps_before
  match call {
    :tick if plan.follows_cancel => (steps, 0)
    :tick => (steps, (limits.waiting - steps_before).clamp(0, steps))
    :put | :remove => (1, 1)
    else => (0, 0)
  }
}

fn table_at<K: Plain + Ordered + Key, V: Plain>(
  plan: Plan,
  row_for: fn(Size, Int) -> Row<K, V>,
  stage: Stage,
) -> Table<K, V> {
  var table = Table.new(plan.limits, blank: row_for(0, 0))
  if stage == :made { return table }

  fill(edit table, plan, row_for, plan.limits.slots)
  if stage == :filled { return table }

  _ = table.start()
  fill(edit table, plan, row_for, plan.limits.waiting)
  while table.tick() == :working {}
  ticks = match stage {
    :ticked(count) | :canceled(count) => count
    else => return table
  }

  if plan.follows_cancel {
    for _ in 1..table.start().ticks { _ = table.tick() }
    if not table.cancel() { panic("the round should have had a tick left") }
  }

  _ = if plan.is_update { table.start_update() } else { table.start() }
  if table.progress.is_update != plan.is_update {
    panic("the plan has too many changes for an update")
  }

  fill(edit table, plan, row_for, plan.limits.waiting - 1)
  for _ in 0..ticks { _ = table.tick() }
  if stage is :canceled(_) { _ = table.cancel() }
  table
}

// Submits one change for each of the first `count` slots.
fn fill<K: Plain + Ordered + Key, V: Plain>(
  edit table: Table<K, V>,
  plan: Plan,
  row_for: fn(Size, Int) -> Row<K, V>,
  count: Int,
) {
  for slot in 0..count {
    key = match plan.keys {
      :mixed => slot * 7919 % 1009
      :rising => slot
      :falling => -slot
      :equal => 0
    }

    table.submit(if slot % plan.spacing == 0 { :put(row_for(slot, key)) } else { :remove(slot) })
  }
}

// Compares the table with a plain one that applies each change and sorts each round all at once.

import random
import ticksort { Change, Limits, Refusal, Row, Table, Work }
import ./helpers { TestTable, new_table }

type Model {
  limits: Limits,
  // Every change that was accepted is here at once.
  latest: Map<Size, Row<Int, Int>> = Map(),
  waiting: List<Waiting> = [],
  visible: List<Row<Int, Int>> = [],
  round: Round? = none,
  has_new_changes: Bool = false,
  // The last round, if it was canceled.
  canceled: Round? = none,
  // How many rows there were before the waiting changes.
  settled_size: Int = 0,
  // The slots of the accepted changes that no running or finished round has taken.
  named_slots: Set<Size> = Set(),
  // The same, for just the changes that aren't waiting.
  reached_slots: Set<Size> = Set(),
}

// A change that had to wait, and how many rows there were before it.
type Waiting { slot: Size, size_before: Int }

type Round {
  answer: List<Row<Int, Int>>,
  announced: Work,
  needed: Work,
  is_update: Bool,
  // What it took from the model, and gives back if it's canceled.
  taken: List<Waiting>,
  named_slots: Set<Size>,
  reached_slots: Set<Size>,
  ticks: Int = 0,
}

fn ceil_log2(n: Int) -> Int {
  var log = 0
  while 1 << log < n { log += 1 }
  log
}

fn Model.work_of(self, steps: Int) -> Work {
  Work { steps, ticks: (steps + @limits.allowance - 1) / @limits.allowance }
}

// The README's formula.
fn Model.work_for(self, rows: Int) -> Work {
  @work_of(@waiting.size + @limits.slots + rows * ceil_log2(rows))
}

fn Model.next_round(self) -> Work { @work_for(min(@settled_size + @waiting.size, @limits.slots)) }

// What asking for an update announces, once any round that's running has finished.
fn Model.next_update(self) -> Work {
  rows = if @round is some(round) { round.answer.size } else { @visible.size }
  changes = @waiting.size + @reached_slots.size
  @work_of(min(1 + rows + changes * (4 + ceil_log2(changes)), @next_round().steps))
}

// The README's formula for what an update really takes. It doesn't look at any key.
fn Model.update_needs(self) -> Work {
  fresh = @named_slots.count(slot => @latest.has(slot))
  @work_of(
    1 + @visible.size + @waiting.size + 2 * @named_slots.size + fresh * (1 + ceil_log2(fresh))
  )
}

fn Model.refusal(self, slot: Size) -> Refusal? {
  if slot >= @limits.slots { return :no_such_slot }
  is_full = @waiting.size >= @limits.waiting or @waiting.size + @unapplied() >= 2 * @limits.waiting
  if @must_wait() and is_full { :waiting_list_is_full } else { none }
}

fn Model.unapplied(self) -> Int {
  if @round is some(round) { round.taken.size - round.applied(@limits) } else { 0 }
}

fn Model.free_places(self) -> Int {
  var free = @limits.waiting - @waiting.size
  if @unapplied() > @limits.waiting { free -= @unapplied() - @limits.waiting }
  max(free, 0)
}

// A round's first steps apply its changes.
fn Round.applied(self, limits: Limits) -> Int { min(@taken.size, @ticks * limits.allowance) }

fn Model.must_wait(self) -> Bool { @round is not none or @waiting.size > 0 }

fn Model.submit(edit self, edit table: TestTable, slot: Size, row: Row<Int, Int>?) {
  change: Change<Int, Int> = if row is some(added) { :put(added) } else { :remove(slot) }
  if @must_wait() and slot < @limits.slots {
    expect (table.free_places() > 0) == (@refusal(slot) is none)
  }

  if @refusal(slot) is some(expected) {
    expect table.submit(change) fails refusal and refusal == expected
    return
  }

  table.submit(change)
  if @must_wait() {
    @waiting.push(Waiting { slot, size_before: @latest.size })
  } else {
    @reached_slots.add(slot)
  }

  if row is some(added) { @latest[slot] = added } else { _ = @latest.swap_remove(slot) }
  if not @must_wait() { @settled_size = @latest.size }
  @named_slots.add(slot)
  @has_new_changes = true
}

fn Model.start(edit self, edit table: TestTable) {
  if @round is not none {
    expect table.start() fails :round_is_running
    return
  }

  forecast = table.next_round()
  announced = table.start()
  expect announced == forecast and announced.ticks <= @limits.worst_case().ticks
  expect announced == @next_round()
  @begin_round(announced, is_update: false)
}

fn Model.start_update(edit self, edit table: TestTable) {
  if @round is not none {
    expect table.start_update() fails :round_is_running
    return
  }

  announced = table.start_update()
  expect announced == @next_update()
  @begin_round(announced, is_update: announced != @next_round())
}

fn Model.begin_round(edit self, announced: Work, is_update: Bool) {
  answer = @latest.values().sorted_by(row => (row.key, row.slot))
  needed = if is_update { @update_needs() } else { @work_for(answer.size) }
  @round = Round {
    answer,
    announced,
    needed,
    is_update,
    taken: @waiting,
    named_slots: @named_slots,
    reached_slots: @reached_slots,
  }

  @canceled = none
  @waiting = []
  @settled_size = answer.size
  @named_slots = Set()
  @reached_slots = Set()
  @has_new_changes = false
}

fn Model.cancel(edit self, edit table: TestTable) {
  expect table.cancel() == (@round is not none)
  round = @round.take() else return
  applied = round.applied(@limits)
  @waiting = round.taken[applied..] + @waiting
  if @waiting.first() is some(oldest) { @settled_size = oldest.size_before }
  @named_slots.add_all(round.named_slots)
  @reached_slots = round.reached_slots
  for change in round.taken[..applied] { @reached_slots.add(change.slot) }
  @canceled = round
}

fn Model.tick(edit self, edit table: TestTable) {
  steps_before = table.progress.used.steps
  status = table.tick()
  steps = table.progress.used.steps - steps_before
  expect (status == :idle) == (@round is none)
  edit round = @round else {
    expect steps == 0
    return
  }

  round.ticks += 1
  expect table.progress.is_update == round.is_update and table.progress.announced == round.announced
  expect table.progress.used.ticks == round.ticks and round.ticks <= round.announced.ticks
  expect table.progress.used.steps <= round.announced.steps
  expect 1 <= steps <= @limits.allowance and (status == :finished or steps == @limits.allowance)
  if status == :finished {
    expect table.progress.used == round.needed
    @visible = round.answer
    @round = none
  }
}

// Slots and keys are few, so that they're often used twice.
type Small = Int where 0 <= it <= 6
type Call = put(Small, Small) | remove(Small) | start | start_update | tick | cancel

// With only a few slots, an ordinary round is nearly always the shorter kind.
fn limits_for(size: Small, waiting: Small, pace: Small, is_roomy: Bool) -> Limits {
  Limits { slots: size + if is_roomy { 30 } else { 1 }, waiting, allowance: pace + 1 }
}

fn Model.call(edit self, edit table: TestTable, call: Call, value: Int) {
  match call {
    :put(slot, key) => @submit(edit table, slot, Row { slot, key: Int(key), value })
    :remove(slot) => @submit(edit table, slot, none)
    :start => @start(edit table)
    :start_update => @start_update(edit table)
    :tick => @tick(edit table)
    :cancel => @cancel(edit table)
  }

  @expect_same(table)
}

fn Model.expect_same(self, table: TestTable) {
  expect table.rows() == @visible and table.waiting_count() == @waiting.size
  expect table.free_places() == @free_places()
  expect table.progress.is_running == (@round is not none)
  expect table.is_round_due() == (@canceled is not none or (@has_new_changes and @round is none))
  expect table.progress.is_canceled == (@canceled is not none)
  if @canceled is some(round) {
    steps = round.ticks * @limits.allowance
    expect table.progress.used == Work { steps, ticks: round.ticks }
    expect table.progress.is_update == round.is_update
      and table.progress.announced == round.announced
    expect table.progress.percent() == 100 * steps / round.announced.steps
  }

  // During a round, the forecast may allow for rows that the round turns out not to add.
  expect @next_round().steps <= table.next_round().steps <= @limits.worst_case().steps
  expect @next_update().steps <= table.next_update().steps <= table.next_round().steps
  expect @next_update().ticks <= table.next_update().ticks <= table.next_round().ticks
  if @round is none { expect table.next_update() == @next_update() }
}

// Runs rounds until none is due, and expects readers to see every change that was accepted.
fn Model.settle(edit self, edit table: TestTable) {
  while table.is_round_due() or table.progress.is_running {
    @call(edit table, if table.is_round_due() { :start } else { :tick }, 0)
  }

  expect table.rows() == @latest.values().sorted_by(row => (row.key, row.slot))
}

test "any calls agree with the model" (
  size: Small,
  waiting: Small,
  pace: Small,
  is_roomy: Bool,
  calls: List<Call>,
) {
  limits = limits_for(size, waiting, pace, is_roomy)
  var table = new_table(limits), model = Model { limits }
  for value, call in calls { model.call(edit table, call, value) }
  model.settle(edit table)
}

test "the blank row makes no difference to any call" (
  blank: Row<Int, Int>,
  size: Small,
  waiting: Small,
  pace: Small,
  is_roomy: Bool,
  calls: List<Call>,
) {
  limits = limits_for(size, waiting, pace, is_roomy)
  var table = Table.new(limits, blank), model = Model { limits }
  var usual = new_table(limits), usual_model = Model { limits }
  for value, call in calls {
    model.call(edit table, call, value)
    usual_model.call(edit usual, call, value)
    expect table.progress == usual.progress and table.next_round() == usual.next_round()
    expect table.next_update() == usual.next_update()
    expect table.is_round_due() == usual.is_round_due()
  }

  model.settle(edit table)
}

type Craft { table: TestTable }

// Moves a table into a record and a list, and back out.
fn moved(take table: TestTable) -> TestTable {
  var fleet: List<Craft> = [Craft { table }]
  craft = fleet.remove(0)
  craft.table
}

test "a table that's moved after every call agrees with the model" (
  size: Small,
  waiting: Small,
  pace: Small,
  is_roomy: Bool,
  calls: List<Call>,
) {
  limits = limits_for(size, waiting, pace, is_roomy)
  var table = new_table(limits), model = Model { limits }
  for value, call in calls {
    model.call(edit table, call, value)
    table = moved(table)
    model.expect_same(table)
  }

  model.settle(edit table)
}

// Four calls in every `odds` are changes, so higher odds leave more of the calls to be ticks.
data LongRun { calls: Int, odds: Size, key_count: Size, has_updates: Bool }

fn check_long_run(limits: Limits, run: LongRun) {
  var table = new_table(limits), model = Model { limits }, rng = random.new(7), updates = 0
  for value in 0..run.calls {
    slot = rng.below(limits.slots + 1)
    match rng.below(run.odds) {
      0..=2 => model.submit(edit table, slot, Row { slot, key: rng.below(run.key_count), value })
      3 => model.submit(edit table, slot, none)
      4 if not run.has_updates or rng.below(4) == 0 => model.start(edit table)
      4..=7 if run.has_updates => model.start_update(edit table)
      else => model.tick(edit table)
    }

    model.expect_same(table)
    updates += Int(table.progress.is_update)
  }

  expect (updates > 0) == run.has_updates
  model.settle(edit table)
}

test "a long run of changes during rounds agrees with the model" {
  limits = Limits { slots: each(13, 64, 100), waiting: each(1, 20), allowance: each(3, 40) }
  check_long_run(limits, LongRun { calls: 3000, odds: 10, key_count: 30, has_updates: false })
}

test "a long run of both kinds of round agrees with the model" {
  limits = Limits { slots: each(13, 64, 100), waiting: each(1, 20), allowance: each(1, 3, 40) }
  check_long_run(limits, LongRun { calls: 4000, odds: 20, key_count: 5, has_updates: true })
}

test "a long run of rounds that are canceled anywhere agrees with the model" {
  limits = Limits { slots: each(3, 40, 130), waiting: each(0, 2, 9), allowance: each(1, 7) }
  var table = new_table(limits), model = Model { limits }, rng = random.new(7)
  for value in 0..80 {
    model.submit_some(edit table, edit rng, value)
    model.call(edit table, if rng.below(4) == 0 { :start } else { :start_update }, value)
    model.submit_some(edit table, edit rng, -value)

    // A round applies its changes in its first ticks, and an update retires its marks in its last.
    all = table.progress.announced.ticks
    ticks = [rng.below(3), rng.below(all), max(all - rng.below(6), 0), all][rng.below(4)]
    for _ in 0..ticks { model.call(edit table, :tick, value) }
    model.call(edit table, :cancel, value)
  }

  model.settle(edit table)
}

// Half of the time it submits nothing, so that the list is often empty.
fn Model.submit_some(edit self, edit table: TestTable, edit rng: random.Rng, value: Int) {
  for _ in 0..rng.below(2) * rng.below(12) {
    slot = rng.below(@limits.slots)
    row = Row { slot, key: rng.below(5), value }
    @submit(edit table, slot, if rng.below(4) == 0 { none } else { row })
    @expect_same(table)
  }
}

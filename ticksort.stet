// A table that is sorted a little on each tick, for programs that can't give up the processor for
// an unpredictable time.
//
// Work is counted in steps. A step is at most one comparison and one move of a row. A round turns
// the table as it was at `start` into a finished order, over as many ticks as that takes. An
// ordinary round sorts every row, and an update works the changes into the last finished order.

pub module

// This allows a recursion whose depth is limited, so each call also has `claim never panics`, which
// allows none. The calls that only read have theirs in proved.stet.
must not panic

import ./src/changes { ChangeList, after_changes }
import ./src/memory { resident_list }
import ./src/ordinary { Ordinary }
import ./src/row { is_ordered, rows_in }
import ./src/slot_set { SlotSet }
import ./src/slots { Slots }
import ./src/sort { MergeSort, more_rows_take_more_steps, steps_in_passes }
import ./src/update { Update }
import ./src/work

pub type Row<K: Plain + Ordered + Key, V: Plain> = row.Row<K, V>
pub type Change<K: Plain + Ordered + Key, V: Plain> = slots.Change<K, V>
pub type Positive = work.Positive
pub type Limits = work.Limits
pub type Work = work.Work
pub type Progress = work.Progress

// What a tick did. `finished` means that readers now see a new order.
pub type Status = idle | working | finished

// Why a call was refused. A call that's refused changes nothing.
pub type Refusal = no_such_slot | waiting_list_is_full | round_is_running

Refusal is Shown {
  fn text(self) -> Text {
    match self {
      :no_such_slot => "the change's slot isn't below Limits.slots"
      :waiting_list_is_full => "the waiting list has no room for another change"
      :round_is_running => "a round is already running"
    }
  }
}

// A table can be moved but not copied, since a copy would allocate, stall and miss later changes.
pub unique type Table<K: Plain + Ordered + Key, V: Plain> {
  pub readonly limits: Limits,
  pub readonly progress: Progress,
  // Whether another round has to start, because a change has been accepted since the last one
  // started, or because that one was canceled.
  needs_round: Bool,
  slots: Slots<K, V>,
  // This has room for `limits.waiting` twice over, so that many can wait behind a round's own.
  changes: ChangeList<K, V>,
  // How far a round of each kind has got. `progress` says which kind is running, and one that isn't
  // running is as new.
  ordinary: Ordinary,
  update: Update,
  sort: MergeSort<K, V>,
  // The last finished order is the first `published_size` of these.
  published: List<Row<K, V>>,
  published_size: Size,
}
  claim every pub method { @limits == old @limits }

  // No round goes past what it announced, and one that has used all its ticks has finished.
  claim @progress.used.steps <= @progress.announced.steps
  claim @progress.used.ticks + Int(@progress.is_running) <= @progress.announced.ticks

  // No round announces or takes more than the worst case, whatever calls came before it.
  claim @progress.announced.steps <= @limits.worst_case().steps
  claim @progress.announced.ticks <= @limits.worst_case().ticks

  // Only a cancel can overfill the list, or make progress report one.
  claim every pub method except [cancel] {
    ((old self).is_overfull() or not @is_overfull())
      and (old @progress.is_canceled or not @progress.is_canceled)
  }

  claim not (@progress.is_running and @progress.is_canceled)

  // Readers never see a half-sorted table.
  claim @published_size <= @published.size and is_ordered(@published[..@published_size])

  // If no round is running or due, readers see every change that was ever accepted.
  claim @needs_round or @changes.waiting_count == 0
  claim if not @needs_round and not @progress.is_running {
    is_permutation(@published[..@published_size], rows_in(@slots.contents()))
  }

  // Only the changed slots differ from what readers see. After a finished round, the changes are
  // either all waiting or all made.
  claim is_permutation(@published[..@published_size], rows_in(@slots.settled_contents()))
  claim @progress.is_running
    or @progress.is_canceled
    or @changes.waiting_count == 0
    or @slots.changed.size == 0

  // The buffers have the sizes that the limits give.
  claim @slots.contents().size == @limits.slots and @sort.capacity() == @limits.slots
  claim @published.size == @limits.slots
  claim @changes.capacity() == 2 * @limits.waiting and @changes.fits(@limits.slots)

  // The phases come in order: apply the changes, and then put the rows in order.
  claim @changes.taken_count == 0 or @progress.is_running
  claim (@progress.is_running and @changes.taken_count == 0) or @sort.size == 0
  claim (@progress.is_running and @changes.taken_count == 0 and not @progress.is_update)
    or @ordinary.is_new()
  claim (@progress.is_running and @changes.taken_count == 0 and @progress.is_update)
    or @update.is_new()
  claim if @progress.is_running and not @progress.is_update {
    @ordinary.is_consistent(@slots, @sort)
  }
  claim if @progress.is_running and @progress.is_update {
    @update.is_consistent(@slots, @sort, @published[..@published_size])
  }

  claim if @progress.is_running and @progress.is_update {
    @update.is_on_track(@slots, @sort, @published[..@published_size])
  }

  // What's left of a round fits in what's left of its total.
  claim if @progress.is_running {
    @progress.used.steps == @progress.used.ticks * @limits.allowance
      and @progress.announced.steps <= @progress.announced.ticks * @limits.allowance
      and 0 < @most_steps_left() <= @progress.announced.steps - @progress.used.steps
  }

// What each slot holds once the running round's changes are made. This is what that round sorts.
pub spec fn Table.snapshot(self) -> [Row<K, V>?] {
  after_changes(@slots.contents(), @changes.taken())
}

// What each slot holds once every accepted change is made.
pub spec fn Table.latest(self) -> [Row<K, V>?] { after_changes(@snapshot(), @changes.waiting()) }

// Whether more changes than the limit are waiting, or are left for the running round to apply.
pub spec fn Table.is_overfull(self) -> Bool {
  @changes.waiting_count > @limits.waiting or @changes.taken_count > @limits.waiting
}

// How many changes may wait in all, counting those that already do. It's the limit, unless the
// running round's changes overfill the list.
pub spec fn Table.waiting_capacity(self) -> Int {
  min(@limits.waiting, 2 * @limits.waiting - @changes.taken_count)
}

// An older name for `waiting_capacity`, which importers' own claims may use.
pub spec fn Table.waiting_room(self) -> Int { @waiting_capacity() }

// Between rounds, the different slots that changes have reached since the last finished order.
pub spec fn Table.changed_slots(self) -> [Size] {
  if @progress.is_running { [] } else { @slots.changed.items() }
}

// The changes that the next update's announcement counts.
pub spec fn Table.change_count(self) -> Int { @changes.waiting_count + @changed_slots().size }

spec fn Table.most_steps_left(self) -> Int {
  pending = @changes.taken_count
  if @progress.is_update {
    if pending == 0 { return @update.steps_left(@slots, @sort, @published_size) }
    changed = @slots.changed.size + pending
    return pending + @published_size + 3 * changed + steps_in_passes(1, changed) + 1
  }

  if pending == 0 { return @ordinary.steps_left(@slots, @sort) }
  pending + @limits.slots + steps_in_passes(1, min(@slots.filled + pending, @limits.slots))
}

// Makes an empty table, with all the memory that it will ever use already resident. `blank` is any
// row. It only fills the unused memory, and makes no difference to any later call.
pub fn Table.new(limits: Limits, blank: Row<K, V>) -> Table<K, V> {
  claim result.limits == limits and result.rows().is_empty() and result.progress == Progress {}
  claim every slot in result.latest() { slot is none }
  claim result.waiting_count() == 0 and not result.is_round_due()
  claim result.change_count() == 0
  claim terminates
  claim never panics

  Table {
    limits,
    progress: Progress {},
    needs_round: false,
    slots: Slots.new(limits.slots, blank),
    // A list that reached the cap would run out of memory anyway.
    changes: ChangeList.new(limits.waiting.plus_capped(limits.waiting)),
    ordinary: Ordinary.new(),
    update: Update.new(),
    sort: MergeSort.new(limits.slots, blank),
    published: resident_list(limits.slots, blank),
    published_size: 0,
  }
}

// The last finished order, by rising key and then by rising slot. It isn't copied.
pub fn Table.rows(self) -> [Row<K, V>] { @published[..@published_size] }

// How many changes are in the waiting list.
pub fn Table.waiting_count(self) -> Size { @changes.waiting_count }

// How many more changes can wait. A change that has to wait finds no room just when this is 0.
pub fn Table.free_places(self) -> Size {
  claim result == max(@waiting_capacity() - @waiting_count(), 0)

  // Only a cancel can leave more changes than the limit, whether waiting or taken by a round.
  extra = max(@changes.taken_count - @limits.waiting, 0)
  places = @limits.waiting - extra
  if @changes.waiting_count < places { places - @changes.waiting_count } else { 0 }
}

// Accepts a change, which readers will see when the next round to start has finished. Between
// rounds, a change only waits if others are waiting, so a new table can be filled at once.
pub fn Table.submit(edit self, change: Change<K, V>) fails Refusal {
  // A change is refused only for these reasons, and then nothing happens.
  spec must_wait = old @progress.is_running or (old self).waiting_count() > 0
  spec has_no_room = must_wait and (old self).free_places() == 0
  claim (fails :no_such_slot) == not change.fits(@limits.slots)
  claim (fails :waiting_list_is_full) == (change.fits(@limits.slots) and has_no_room)
  claim never fails :round_is_running
  claim if fails { identical(self, old self) }

  // One that's accepted comes after all the others, and leaves readers and a running round alone.
  claim if succeeds { identical(@latest(), change.made_to((old self).latest())) }
  claim if @progress.is_running { identical(@snapshot(), (old self).snapshot()) }
  claim identical(@rows(), (old self).rows()) and @progress == old @progress

  // It takes a place in the list only if it has to wait, and it makes a round due.
  claim if succeeds {
    @waiting_count() == (old self).waiting_count() + Int(must_wait) and @needs_round
  }

  claim if succeeds { @free_places() == (old self).free_places() - Int(must_wait) }

  // Otherwise its slot is counted, unless it has been already.
  claim if succeeds and not must_wait {
    @changed_slots() == change.added_to((old self).changed_slots())
  }

  // It does no more than one step's work.
  claim row.Row.is_before.calls.size == 0 and row.Row.move_to.calls.size == 0
  claim Slots.apply.calls.size + ChangeList.push.calls.size <= 1
  claim never uses Slots.look_at
  claim never uses Slots.look_at_changed
  claim never uses SlotSet.retire
  claim terminates
  claim never panics
  claim never allocates
  claim never frees

  if change.slot() >= @limits.slots { fail :no_such_slot }

  // A change mustn't reach the slots while a round reads them, or overtake one that's waiting.
  if @progress.is_running or @changes.waiting_count > 0 {
    if @free_places() == 0 { fail :waiting_list_is_full }
    proof changes.newest_change_is_last(@snapshot(), @changes.waiting(), change)
    @changes.push(change)
  } else {
    @slots.apply(change)
  }

  @needs_round = true
}

// Whether no round is running, and there are changes that readers haven't seen, or the last round
// was canceled.
pub fn Table.is_round_due(self) -> Bool {
  claim not (result and @progress.is_running)
  claim if not result and not @progress.is_running { is_permutation(@rows(), rows_in(@latest())) }

  @needs_round and not @progress.is_running
}

// The most that the next round can need, if no more changes come before it starts, and any running
// round is left to finish.
pub fn Table.next_round(self) -> Work {
  claim result.steps <= @limits.worst_case().steps and result.ticks <= @limits.worst_case().ticks

  // Between rounds, it overstates the work only by supposing that each waiting change adds a row.
  // During one, it's no less than it will be once that round has finished.
  spec most_rows = min(rows_in(@snapshot()).size + @waiting_count(), @limits.slots)
  spec between_rounds = @limits.work_for(most_rows, @waiting_count())
  claim if not @progress.is_running { result == between_rounds }
  claim result.steps >= between_rounds.steps and result.ticks >= between_rounds.ticks

  // Any change that hasn't been applied yet may add a row.
  rows = min(@slots.filled + @changes.taken_count + @changes.waiting_count, @limits.slots)
  proof changes.each_change_adds_at_most_a_row(@slots.contents(), @changes.taken())
  proof more_rows_take_more_steps(1, most_rows, rows)
  proof more_rows_take_more_steps(1, rows, @limits.slots)
  @limits.work_for(rows, changes: @changes.waiting_count)
}

// What `start_update` would announce, if no more changes come before it's called, and any running
// round is left to finish.
pub fn Table.next_update(self) -> Work {
  claim result.steps <= @next_round().steps and result.ticks <= @next_round().ticks

  // Between rounds, it's the update's formula if that's fewer steps than an ordinary round's.
  spec update = @limits.update_work_for(@rows().size, @change_count())
  claim if not @progress.is_running {
    result == if update.steps < @next_round().steps { update } else { @next_round() }
  }

  // During one, it's no less than it will be once that round has finished.
  spec rows_then = rows_in(@snapshot()).size
  spec update_then = @limits.update_work_for(rows_then, @waiting_count())
  claim if @progress.is_running {
    result == @next_round()
      or (result.steps >= update_then.steps and result.ticks >= update_then.ticks)
  }

  proof changes.each_change_adds_at_most_a_row(@slots.contents(), @changes.taken())
  update_work = if @progress.is_running {
    // Any change that the round hasn't applied yet may add a row.
    rows = min(@slots.filled + @changes.taken_count, @limits.slots)
    @limits.update_work_for(rows, changes: @changes.waiting_count)
  } else {
    count = @changes.waiting_count + @slots.changed.size
    @limits.update_work_for(@published_size, changes: count)
  }

  ordinary_work = @next_round()
  if update_work.steps < ordinary_work.steps { update_work } else { ordinary_work }
}

// Starts an ordinary round, and announces the most that it can need. All of its steps are left to
// `tick`.
pub fn Table.start(edit self) -> Work fails Refusal {
  claim fails == old @progress.is_running
  claim if fails { identical(self, old self) }
  claim if succeeds {
    result == (old self).next_round()
      and @progress == Progress { is_running: true, announced: result }
  }

  // The round takes every change that has been accepted.
  claim if succeeds {
    identical(@snapshot(), (old self).latest()) and @waiting_count() == 0 and not @needs_round
  }

  claim identical(@latest(), (old self).latest()) and identical(@rows(), (old self).rows())

  // It takes no steps.
  claim row.Row.is_before.calls.size + row.Row.move_to.calls.size + Slots.apply.calls.size == 0
  claim never uses Slots.look_at
  claim never uses Slots.look_at_changed
  claim never uses SlotSet.retire
  claim never uses ChangeList.push
  claim terminates
  claim never panics
  claim never allocates
  claim never frees

  @start_round(asks_for_update: false)
}

// Starts an update, unless that wouldn't announce fewer steps than an ordinary round. Then it
// starts one of those. In every other way it's like `start`.
pub fn Table.start_update(edit self) -> Work fails Refusal {
  claim fails == old @progress.is_running
  claim if fails { identical(self, old self) }
  spec is_update = (old self).next_update().steps < (old self).next_round().steps
  claim if succeeds {
    result == (old self).next_update()
      and @progress == Progress { is_running: true, announced: result, is_update }
  }

  // It's never the worse choice.
  claim if succeeds {
    result.steps <= (old self).next_round().steps and result.ticks <= (old self).next_round().ticks
  }

  // The round takes every change that has been accepted.
  claim if succeeds {
    identical(@snapshot(), (old self).latest()) and @waiting_count() == 0 and not @needs_round
  }

  claim identical(@latest(), (old self).latest()) and identical(@rows(), (old self).rows())

  // It takes no steps.
  claim row.Row.is_before.calls.size + row.Row.move_to.calls.size + Slots.apply.calls.size == 0
  claim never uses Slots.look_at
  claim never uses Slots.look_at_changed
  claim never uses SlotSet.retire
  claim never uses ChangeList.push
  claim terminates
  claim never panics
  claim never allocates
  claim never frees

  @start_round(asks_for_update: true)
}

// Chooses the kind of round, announces it, and gives it every accepted change.
fn Table.start_round(edit self, asks_for_update: Bool) -> Work fails Refusal {
  if @progress.is_running { fail :round_is_running }

  ordinary = @next_round()
  announced = if asks_for_update { @next_update() } else { ordinary }
  proof @update.can_begin(@slots, @sort, @published[..@published_size])
  @progress = Progress { is_running: true, announced, is_update: announced.steps < ordinary.steps }
  @changes.take_waiting()
  @needs_round = false
  announced
}

// Ends the running round at once, and returns whether there was one. No change is lost: those that
// the round hadn't applied wait again, ahead of any others.
pub fn Table.cancel(edit self) -> Bool {
  claim result == old @progress.is_running
  claim if not result { identical(self, old self) }
  claim if result {
    @progress == Progress { ..old @progress, is_running: false, is_canceled: true }
      and @progress.percent() == (old @progress).percent()
      and @progress.percent() < 100
      and @is_round_due()
  }

  // Readers see what they saw, and every accepted change is still to take effect.
  claim identical(@rows(), (old self).rows()) and identical(@latest(), (old self).latest())
  claim @waiting_count() == (old self).waiting_count() + old @changes.taken_count

  // It takes no steps.
  claim row.Row.is_before.calls.size + row.Row.move_to.calls.size + Slots.apply.calls.size == 0
  claim never uses Slots.look_at
  claim never uses Slots.look_at_changed
  claim never uses SlotSet.retire
  claim never uses ChangeList.push
  claim terminates
  claim never panics
  claim never allocates
  claim never frees

  if not @progress.is_running { return false }
  proof changes.applying_in_parts(@slots.contents(), @changes.taken(), @changes.waiting())
  @changes.give_back()
  @sort.clear()
  @ordinary = Ordinary.new()
  @update = Update.new()
  @progress.is_running = false
  @progress.is_canceled = true
  @needs_round = true
  true
}

// Takes the round's next `limits.allowance` steps, or its last ones.
pub fn Table.tick(edit self) -> Status {
  // A tick takes its whole allowance unless it finishes, and never more.
  claim (result == :idle) == not old @progress.is_running
  claim if result == :idle { identical(self, old self) }
  claim (result == :working) == @progress.is_running
  claim @progress.used.steps <= old @progress.used.steps + @limits.allowance
  claim if result == :working {
    @progress.used.steps == old @progress.used.steps + @limits.allowance
  }

  claim @progress.used.ticks == old @progress.used.ticks + Int(result != :idle)
  claim @progress.announced == old @progress.announced
  claim @progress.is_update == old @progress.is_update

  // Readers see nothing new until the round finishes, and then they see each of its rows once.
  claim if result == :finished {
    is_permutation(@rows(), rows_in(@snapshot()))
  } else {
    identical(@rows(), (old self).rows())
  }

  claim identical(@snapshot(), (old self).snapshot()) and identical(@latest(), (old self).latest())
  claim @waiting_count() == (old self).waiting_count() and @needs_round == old @needs_round
  claim if result == :finished { @changed_slots().is_empty() }

  // The count is honest: each comparison, move and look at a slot has a step that pays for it.
  claim row.Row.is_before.calls.size <= @progress.used.steps - old @progress.used.steps
  claim row.Row.move_to.calls.size + Slots.apply.calls.size
    <= @progress.used.steps - old @progress.used.steps
  claim never uses ChangeList.push
  claim Slots.look_at.calls.size <= 1
  claim every Slots.look_at(_, from, to) returned _ {
    to - from <= @progress.used.steps - old @progress.used.steps
  }

  // An update looks at slots one at a time instead, and no step retires more than one slot's mark.
  claim if @progress.is_update { Slots.look_at never called }
  claim if not @progress.is_update {
    Slots.look_at_changed never called and SlotSet.has never called
  }

  claim Slots.look_at_changed.calls.size + SlotSet.has.calls.size + SlotSet.retire.calls.size
    <= @progress.used.steps - old @progress.used.steps

  claim terminates
  claim never panics
  claim never allocates
  claim never frees

  if not @progress.is_running { return :idle }

  // Applying the changes either ends or uses up the allowance, so no row is put in order before
  // then.
  applied = @changes.apply_to(edit @slots, @limits.allowance)
  allowance = @limits.allowance - applied

  // The changes that were applied made no more work than the announcement allowed for.
  proof if old @changes.taken_count > 0 {
    spec pending = @changes.taken_count
    if @progress.is_update {
      @update.can_begin(@slots, @sort, @published[..@published_size])
      more_rows_take_more_steps(
        1,
        @slots.changed.size + pending,
        old @slots.changed.size + old @changes.taken_count,
      )
    } else {
      @ordinary.can_begin(@slots, @sort)
      more_rows_take_more_steps(
        1,
        min(@slots.filled + pending, @limits.slots),
        min(old @slots.filled + old @changes.taken_count, @limits.slots),
      )
    }
  }

  advance = if @progress.is_update {
    @update.advance(edit @slots, edit @sort, @published[..@published_size], allowance)
  } else {
    @ordinary.advance(edit @slots, edit @sort, allowance)
  }

  @progress.used.steps += applied + advance.steps
  @progress.used.ticks += 1
  if not advance.is_finished { return :working }

  @published_size = if @progress.is_update {
    @update.unload(edit @sort, edit @published)
  } else {
    @ordinary.unload(edit @sort, edit @published)
  }

  @slots.settle()
  @progress.is_running = false
  :finished
}

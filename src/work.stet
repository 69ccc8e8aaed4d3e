// Amounts of work: what a round may need, and how far it has got.

import ./sort

pub type Positive = Size where it >= 1

pub data Limits {
  // The most rows that the table can hold. Slots are numbered from 0.
  slots: Positive,
  // The most changes that can wait for the next round. A cancel may leave up to twice as many.
  waiting: Size,
  // The most steps that one tick may take.
  allowance: Positive,
}

pub data Work { steps: Int = 0, ticks: Int = 0 } where steps >= 0 and ticks >= 0

// The most that any round of any table with these limits can need. That's an ordinary round on a
// full table, with the `2 * waiting` changes that a cancel can leave in the list.
pub fn Limits.worst_case(self) -> Work {
  claim result.steps == 2 * @waiting + @slots + sort.steps_in_passes(1, @slots)
  claim (result.ticks - 1) * @allowance < result.steps <= result.ticks * @allowance

  @ordinary_work(rows: @slots, changes: 2 * @waiting)
}

// What a round needs to apply this many changes and sort this many rows, whatever their keys are.
pub fn Limits.work_for(self, rows: Size, changes: Size) -> Work {
  claim result.steps == changes + @slots + sort.steps_in_passes(1, rows)
  claim (result.ticks - 1) * @allowance < result.steps <= result.ticks * @allowance

  @ordinary_work(rows, changes)
}

// What an update announces for working this many changes into an order of this many rows. A table
// starts an ordinary round instead if that would announce no more.
pub fn Limits.update_work_for(self, rows: Size, changes: Size) -> Work {
  claim result.steps == 1 + rows + 4 * changes + sort.steps_in_passes(1, changes)
  claim (result.ticks - 1) * @allowance < result.steps <= result.ticks * @allowance

  @work_of(1 + rows + 4 * changes + sort.steps_to_sort(changes))
}

// Twice the waiting limit may not fit in a Size.
type ChangeCount = Int where 0 <= it <= 2 * Size.largest()

fn Limits.ordinary_work(self, rows: Size, changes: ChangeCount) -> Work {
  @work_of(changes + @slots + sort.steps_to_sort(rows))
}

// Every tick but the last takes the whole allowance.
fn Limits.work_of(self, steps: Int) -> Work {
  require steps >= 0

  Work { steps, ticks: steps.ceil_div(@allowance) }
}

// What a round of either kind did with an allowance. If it's finished, its order is ready to
// unload.
pub data Advance { steps: Size, is_finished: Bool }

// The state of the round that's running, or else of the last one.
pub data Progress {
  is_running: Bool = false,
  used: Work = Work {},
  announced: Work = Work {},
  // This is false for an ordinary round, even one that was started by asking for an update.
  is_update: Bool = false,
  is_canceled: Bool = false,
}

// How much of the announced total has been used, rounded down. It's 100 when no round is running,
// unless the last one was canceled.
pub fn Progress.percent(self) -> Int {
  claim 0 <= result <= 100
  claim if (@is_running or @is_canceled) and @used.steps < @announced.steps {
    result * @announced.steps <= 100 * @used.steps < (result + 1) * @announced.steps
  } else {
    result == 100
  }

  if @used.steps >= @announced.steps or not (@is_running or @is_canceled) { return 100 }
  Int(i128(@used.steps) * 100 / @announced.steps)
}

// Laws about several calls. This file is only here for its proofs, and can't be imported.

import ./src/row { Row, is_ordered, rows_in }
import ./src/slot_set { SlotSet }
import ./src/slots { Slots }
import ./ticksort { Change, Limits, Progress, Table }

// A key of several parts, so that the proofs are checked for more than a plain Int.
type Priority = (u8, Int)

// Starts a round of either kind, and ticks as many times as it announced. One of `arrivals` comes
// before each tick. Whatever they are, readers then see the table as it was at the start, in order.
pub fn announced_ticks_are_enough(
  edit table: Table<Priority, u32>,
  arrivals: [Change<Priority, u32>],
  asks_for_update: Bool,
) {
  require not table.progress.is_running
  claim not table.progress.is_running
  claim is_ordered(table.rows()) and is_permutation(table.rows(), rows_in((old table).latest()))
  claim if arrivals.is_empty() { not table.is_round_due() }
  claim never allocates
  claim never frees

  announced = if asks_for_update { table.start_update() } else { table.start() }
  for ticks in 0..announced.ticks {
    invariant if table.progress.is_running {
      table.progress.used.ticks == ticks and identical(table.snapshot(), (old table).latest())
    } else {
      is_permutation(table.rows(), rows_in((old table).latest()))
    }

    if arrivals.get(ticks) is some(change) {
      table.submit(change) catch _ {}
    }

    _ = table.tick()
  }
}

// Asks one table for an update, and another for an ordinary round. If their slots were to hold the
// same rows, readers then see the same order, whatever each table had been through before.
pub fn an_update_ends_like_an_ordinary_round(
  edit updated: Table<Priority, u32>,
  edit sorted: Table<Priority, u32>,
  arrivals: [Change<Priority, u32>],
) {
  require not updated.progress.is_running, not sorted.progress.is_running
  spec were_alike = identical((old updated).latest(), (old sorted).latest())
  claim if were_alike { identical(updated.rows(), sorted.rows()) }

  announced_ticks_are_enough(edit updated, arrivals, asks_for_update: true)
  announced_ticks_are_enough(edit sorted, arrivals, asks_for_update: false)
  proof if were_alike { there_is_one_order(updated.rows(), sorted.rows()) }
}

// Cancels a round at any point, and runs one of either kind. Readers then see every change that had
// been accepted, whether the canceled round had applied it, had only taken it, or had left it
// waiting.
pub fn a_cancel_loses_no_change(
  edit table: Table<Priority, u32>,
  arrivals: [Change<Priority, u32>],
  asks_for_update: Bool,
) {
  claim is_ordered(table.rows()) and is_permutation(table.rows(), rows_in((old table).latest()))

  _ = table.cancel()
  announced_ticks_are_enough(edit table, arrivals, asks_for_update)
}

proof fn there_is_one_order(a: [Row<Priority, u32>], b: [Row<Priority, u32>]) {
  require is_ordered(a), is_ordered(b), is_permutation(a, b)
  claim identical(a, b)

  permutation_sorted(a, b, (first, second) => first.precedes(second))
}

// Makes every public call that only reads, with any arguments. None of them takes a step, touches
// the heap or recurses, which `never panics` rules out at any depth.
pub fn reading_takes_no_steps(
  table: Table<Priority, u32>,
  change: Change<Priority, u32>,
  limits: Limits,
  progress: Progress,
  rows: Size,
  changes: Size,
) {
  claim Row.is_before.calls.size + Row.move_to.calls.size + Slots.apply.calls.size == 0
  claim never uses Slots.look_at
  claim never uses Slots.look_at_changed
  claim never uses SlotSet.retire
  claim terminates
  claim never panics
  claim never allocates
  claim never frees

  _ = table.rows()
  _ = table.waiting_count()
  _ = table.free_places()
  _ = table.is_round_due()
  _ = table.next_round()
  _ = table.next_update()
  _ = change.slot()
  _ = limits.worst_case()
  _ = limits.work_for(rows, changes)
  _ = limits.update_work_for(rows, changes)
  _ = progress.percent()
}

type Craft { table: Table<Priority, u32> }

// Moves one table into a record in a list, and another out to the caller. Either may be in the
// middle of a round.
pub fn moving_changes_nothing(take table: Table<Priority, u32>, edit fleet: List<Craft>) -> Craft {
  require fleet.size > 0
  claim identical(fleet[0].table, old table) and identical(result, (old fleet)[0])
  claim never allocates
  claim never frees

  replace(edit fleet[0], Craft { table })
}

// Times whole rounds and single ticks on random keys, beside std's sort, which can't pause. Each
// table is new, and nothing warms it up. Then it times updates of the same table.

import random
import ticksort { Limits, Row, Table }

const allowance = 1000
const rounds = 9

// Ticks until the running round finishes, and returns how long that took in all.
fn finish(edit table: Table<Int, Int>, edit tick_times: List<Duration>) -> Duration {
  var round_time = 0s
  while table.progress.is_running {
    before = Clock.monotonic()
    _ = table.tick()
    tick_time = Clock.monotonic() - before
    tick_times.push(tick_time)
    round_time += tick_time
  }

  round_time
}

fn measure(size: Size, changes: Size) {
  var rng = random.new(1)
  making_start = Clock.monotonic()
  var table =
    Table.new(Limits { slots: size, waiting: 0, allowance }, Row { slot: 0, key: 0, value: 0 })
  making_time = Clock.monotonic() - making_start
  var round_times = List<Duration>(), plain_times = List<Duration>(), tick_times = List<Duration>()
  for _ in 0..rounds {
    var rows = List.filled_by(size, slot => Row { slot, key: rng.below(1 << 40), value: slot })
    for row in rows { table.submit(:put(row)) }

    _ = table.start()
    round_times.push(finish(edit table, edit tick_times))
    plain_start = Clock.monotonic()
    rows.sort_by(row => row.key)
    plain_times.push(Clock.monotonic() - plain_start)
    if table.rows() != rows { panic("the two sorts disagree") }
  }

  ticks = table.progress.used.ticks
  Console.print("{size} rows, {ticks} ticks of {allowance} steps")
  Console.print("  making the table: {making_time}")
  Console.print(
    "  a round: {quantile(round_times, 500)}, and std's sort: {quantile(plain_times, 500)}"
  )
  Console.print("  a tick: median {quantile(tick_times, 500)}, 99.9% {quantile(tick_times, 999)}")
  Console.print("  the longest tick: {longest(tick_times)}")
  Console.print("  the longest in the first round: {longest(tick_times[..ticks])}")
  measure_updates(edit table, changes, edit rng)
}

fn measure_updates(edit table: Table<Int, Int>, changes: Size, edit rng: random.Rng) {
  var slots = List.filled_by(table.limits.slots, slot => slot)
  var update_times = List<Duration>(), tick_times = List<Duration>()
  for _ in 0..rounds {
    rng.shuffle(edit slots)
    for slot in slots[..changes] {
      table.submit(:put(Row { slot, key: rng.below(1 << 40), value: slot }))
    }

    _ = table.start_update()
    update_times.push(finish(edit table, edit tick_times))
    if not table.progress.is_update { panic("there are too many changes for an update") }
    if not table.rows().is_sorted_by(row => row.key) { panic("the update's order is wrong") }
  }

  ticks = table.progress.used.ticks
  Console.print("  an update of {changes} slots, in {ticks} ticks: {quantile(update_times, 500)}")
  Console.print("  its ticks: median {quantile(tick_times, 500)}, longest {longest(tick_times)}")
}

fn longest(times: [Duration]) -> Duration { times.max() else panic("a round takes a tick") }

fn quantile(times: [Duration], thousandths: Int) -> Duration {
  times.sorted()[times.size * thousandths / 1000]
}

fn main() {
  for (size, changes) in [(1000, 10), (4000, 11), (65_536, 64), (100_000, 100), (1_000_000, 1000)] {
    measure(size, changes)
  }
}

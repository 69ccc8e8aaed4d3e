// Times whole rounds and single ticks on random keys, beside std's sort, which can't pause. Each
// table is new, and nothing warms it up.

import random
import ticksort { Limits, Row, Table }

const allowance = 1000
const rounds = 9

fn measure(size: Size) {
  var rng = random.new(1)
  making_start = Clock.monotonic()
  var table =
    Table.new(Limits { slots: size, waiting: 0, allowance }, Row { slot: 0, key: 0, value: 0 })
  making_time = Clock.monotonic() - making_start
  var round_times = List<Duration>(), plain_times = List<Duration>(), tick_times = List<Duration>()
  for _ in 0..rounds {
    var rows = List.filled_by(size, slot => Row { slot, key: rng.below(1 << 40), value: slot })
    for row in rows { table.submit(:put(row)) }

    var round_time = 0s
    _ = table.start()
    while table.progress.is_running {
      before = Clock.monotonic()
      _ = table.tick()
      tick_time = Clock.monotonic() - before
      tick_times.push(tick_time)
      round_time += tick_time
    }

    round_times.push(round_time)
    plain_start = Clock.monotonic()
    rows.sort_by(row => row.key)
    plain_times.push(Clock.monotonic() - plain_start)
    if table.rows() != rows { panic("the two sorts disagree") }
  }

  ticks = table.progress.used.ticks
  Console.print("{size} rows, {ticks} ticks of {allowance} steps")
  Console.print("  making the table: {making_time}")
  Console.print(
    "  a round: {quantile(round_times, 500)}, and std's sort: {quantile(plain_times, 500)}"
  )
  Console.print("  a tick: median {quantile(tick_times, 500)}, 99.9% {quantile(tick_times, 999)}")
  Console.print("  the longest tick: {longest(tick_times)}")
  Console.print("  the longest in the first round: {longest(tick_times[..ticks])}")
}

fn longest(times: [Duration]) -> Duration { times.max() else panic("a round takes a tick") }

fn quantile(times: [Duration], thousandths: Int) -> Duration {
  times.sorted()[times.size * thousandths / 1000]
}

fn main() {
  for size in [1000, 65_536, 100_000, 1_000_000] { measure(size) }
}

#!/bin/sh
# Checks that another project can add the package, as the README says to, and be released.
#
# Such a release proves the package's guards again for its own types, by other rules than a program
# in this folder does. So the project is made outside this one.

set -eu
package=$PWD
folder=$(mktemp -d)
trap 'rm -rf "$folder"' EXIT

stet new "$folder/app" tool empty
cd "$folder/app"
rm -f src/main.tests
stet add "$package" flight/ticksort

# Releases the program that's on standard input, and expects it to print these lines.
check_release() {
  cat > src/main.stet
  stet release
  out/main > "$folder/printed"
  printf '%s\n' "$@" | diff - "$folder/printed"
}

# Prints the README's example that has this number.
example() {
  awk -v wanted="$1" '/^```/ { inside = /stet$/ && ++seen == wanted; next } inside' \
    "$package/README.md"
}

example 1 | check_release "no round takes over 17 ticks" "this one takes up to 3" "[10, 30]"

example 2 > src/main.stet
stet run > "$folder/printed"
echo "1 saved, 0 left" | diff - "$folder/printed"

example 3 > src/main.stet
stet run > "$folder/printed"
printf 'a list of %s, and seen within 41 ticks\n' 11 21 | diff - "$folder/printed"

example 4 > src/main.stet
stet run > "$folder/printed"
printf '%s\n' "canceled: true" "the urgent work is done" "dropped" | diff - "$folder/printed"

# The README says which loop `stet add` mentions, and how to confirm that it ends.
{ echo "must terminate"; example 1; } > src/main.stet
stet check -v | grep "show that this ends" | cut -d: -f1 > "$folder/printed"
echo deps/flight.ticksort/src/sort.stet | diff - "$folder/printed"
stet prove

# A table moves in the same way there as it does here.
mkdir tests
for name in helpers moves; do
  sed 's|^import ticksort|import flight/ticksort|' "$package/tests/$name.tests" > "tests/$name.tests"
done
stet test tests/moves.tests
rm -r tests

# The strictest caller makes every public call, with types that nothing in this folder uses.
check_release no_such_slot "[2, 0]" no_such_slot "[0, 2]" <<'END'
must not panic
must terminate
must be proved

import flight/ticksort { Change, Limits, Row, Table }

data Deadline { is_routine: Bool, day: i16, code: [Char; 2] }

Deadline is Ordered

type Reading = missing | volts(F32) | counts(u64, u64)

// Returns why the change was refused, if it was.
fn frame<K: Plain + Ordered + Key, V: Plain>(
  edit table: Table<K, V>,
  change: Change<K, V>,
) -> Str? {
  from constants
  claim never allocates
  claim never frees

  _ = (table.rows().size, table.waiting_count(), table.next_round(), table.progress.percent())
  _ = (table.limits.worst_case(), table.limits.work_for(rows: 1, changes: 1), change.slot())
  _ = (table.next_update(), table.limits.update_work_for(rows: 1, changes: 1), table.free_places())
  table.submit(change) catch refusal {
    _ = table.cancel()
    return refusal.name
  }

  if table.is_round_due() {
    _ = (if table.rows().is_empty() { table.start() } else { table.start_update() }) catch _ {}
  }

  _ = table.tick()
  none
}

fn fly<K: Plain + Ordered + Key, V: Plain>(first: K, second: K, value: V) {
  blank = Row { slot: 0, key: first, value }
  var table = Table.new(Limits { slots: 3, waiting: 30, allowance: 2 }, blank)
  for slot, key in [first, first, second, second] {
    if frame(edit table, :put(Row { slot, key, value })) is some(why) { Console.print(why) }
  }

  for _ in 0..20 { _ = frame(edit table, :remove(1)) }
  Console.print("{table.rows().map(row => row.slot)}")
}

fn main() {
  routine = Deadline { is_routine: true, day: -1, code: ['a', 'b'] }
  fly(routine, Deadline { ..routine, is_routine: false }, Reading.volts(0.5))
  fly(u64(0), u64.max_value(), ())
}
END

# A release frees a table where it's told to, as test/memory.sh checks that an optimized build does.
if [ -r /proc/self/smaps_rollup ]; then
  cp "$package/tests/memory/measure.stet" src
  sed 's|^import ticksort|import flight/ticksort|' "$package/tests/memory/late_drop.stet" > src/main.stet
  stet needs src/main.stet --fix
  stet release
  out/main
fi

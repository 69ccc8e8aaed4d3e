#!/bin/sh
# Checks that using a table never makes the process grow.
#
# The programs are optimized, since that can change which bytes are written. Each case gets a new
# process, since memory that an earlier table freed may still be resident.

if [ ! -r /proc/self/smaps_rollup ]; then
  echo "measuring resident memory needs Linux" > "$SKIP_FILE"
  exit 0
fi

status=0
check() { "$@" || { echo "failed: $*"; status=1; }; }

stet build tests/memory/large.stet -o tmp/memory_large || exit 1
for name in zero_blank other_blank full_waiting_list filled_late byte_keys moved updated \
  canceled size_when_made; do
  check tmp/memory_large $name
done

stet build tests/memory/drawn.stet -o tmp/memory_drawn || exit 1
for seed in $(seq 1 200); do
  check tmp/memory_drawn $seed
done

stet build tests/memory/huge_rows.stet -o tmp/memory_huge_rows || exit 1
for name in full_blank empty_blank; do
  check tmp/memory_huge_rows $name

  # A development build lays out its stack differently.
  check stet run tests/memory/huge_rows.stet -- $name
done

stet build tests/memory/late_drop.stet -o tmp/memory_late_drop || exit 1
check tmp/memory_late_drop

exit $status

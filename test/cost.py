#!/usr/bin/env python3
"""Checks that no call does more work than its steps pay for, whatever the table's size.

The claims count calls of a few functions, so they can't see a loop or a copy that goes around
those. `stet eval --cost` counts all the work that's done. It counts and doesn't time, so its
figures are the same on every run. tests/cost.tests makes the calls.
"""

import json
import re
import subprocess
import sys
from pathlib import Path

# What a call and a step may cost in eval's units, apart from comparing and copying rows. A turn of
# a loop costs 8. These are about twice what's used.
CALL_OVERHEAD = 200
STEP_OVERHEAD = 80

EVERY_CALL = "Call.all"
TICK = "[Call.nothing, :compare_rows, :copy_row, :tick]"


def measure(plan, row, stages, calls):
    """Returns {stage: {call: (work, steps, changes)}}, without the work of reaching the stage."""
    line = f"plan = {plan}; call_at(plan, {row}, each({stages}(plan)), each({calls}))"
    command = ["stet", "eval", "tests/cost.tests", "--cost", "--json", "--for", "5m"]
    printed = subprocess.run(command, input=line, text=True, stdout=subprocess.PIPE)
    report = json.loads(printed.stdout)["lines"][-1]
    cases = report["cases"]
    if not cases or not report["is_complete"] or any(c["ending"] != "finished" for c in cases):
        sys.exit(f"failed to run: {line}\n{printed.stdout[:2000]}")

    costs = {}
    for case in cases:
        stage, call = case["choices"]
        if call == "nothing":
            work_to_reach = case["work"]
        steps, changes = map(int, case["results"][-1].strip("()").split(","))
        costs.setdefault(stage, {})[call] = (case["work"] - work_to_reach, steps, changes)
    return costs


def check(slots, waiting, allowance, stages, calls, row="small_row", keys="mixed", spacing=1,
          is_update=False, follows_cancel=False):
    limits = f"Limits {{ slots: {slots}, waiting: {waiting}, allowance: {allowance} }}"
    kind = f"is_update: {json.dumps(is_update)}, follows_cancel: {json.dumps(follows_cancel)}"
    plan = f"Plan {{ limits: {limits}, keys: :{keys}, spacing: {spacing}, {kind} }}"
    costs = measure(plan, row, stages, calls)
    for stage, by_call in costs.items():
        compare, copy = by_call["compare_rows"][0], by_call["copy_row"][0]
        for call, (work, steps, changes) in by_call.items():
            if call in ("compare_rows", "copy_row", "read_every_row"):
                continue

            # A put to an empty slot copies the blank there first, so a change gets a second copy.
            limit = CALL_OVERHEAD + steps * (STEP_OVERHEAD + compare + copy) + changes * copy
            if steps > allowance or work > limit:
                sys.exit(
                    f"failed: `{call}` did {work} units of work in {steps} steps, and may do {limit}."
                    f"\n  It was at {stage} of {plan}, with {row}."
                )
    return costs


def check_is_seen(costs, call):
    """Fails if eval has stopped counting this kind of work, since everything would then pass."""
    if costs["between_rounds"][call][0] < 5 * (CALL_OVERHEAD + STEP_OVERHEAD):
        sys.exit(f"failed: `{call}` should cost far more than a step's overhead")


def check_no_call_is_left_out():
    pattern = r"^pub (?:inline )?fn (?:(?:Table|Limits|Work|Progress|Change|Status|Refusal)\.|(?=[a-z]))"
    sources = [Path(name).read_text() for name in ("ticksort.stet", "src/work.stet", "src/slots.stet")]
    for name in re.findall(pattern + r"(\w+)", "".join(sources), re.MULTILINE):
        for file in ("tests/cost.tests", "proved.stet", "test/strictest_caller.py"):
            if name != "new" and f"{name}(" not in Path(file).read_text():
                sys.exit(f"failed: `{name}` is public, so {file} should call it")


check_no_call_is_left_out()

# Every call before every tick. One row over a power of two makes the last merge a lopsided one.
check(129, 100, 3, "every_stage", EVERY_CALL)

# Every tick, where there are long stretches of empty slots, or of rows that need no comparing.
for keys in ("mixed", "rising", "falling", "equal"):
    for allowance in (1, 7, 500):
        check(257, 200, allowance, "every_stage", TICK, keys=keys)
check(1000, 500, 2, "every_stage", TICK, spacing=400)

# In a large table, even a little work for each slot, row or waiting change shows.
check_is_seen(check(8193, 8000, 5, "turning_points", EVERY_CALL), "read_every_row")

# With wide rows, so does a single move or comparison too many.
for allowance in (1, 2, 5):
    check_is_seen(check(11, 4, allowance, "every_stage", EVERY_CALL, "wide_value"), "copy_row")
    check_is_seen(check(11, 4, allowance, "every_stage", EVERY_CALL, "wide_key"), "compare_rows")

# The same four checks, for an update. It has long stretches of out-of-date rows too.
check(129, 65, 3, "every_stage", EVERY_CALL, is_update=True)
for keys in ("mixed", "rising", "falling", "equal"):
    for allowance in (1, 7, 500):
        check(257, 60, allowance, "every_stage", TICK, keys=keys, is_update=True)
check(1000, 60, 2, "every_stage", TICK, spacing=400, is_update=True)
check(8193, 2049, 5, "turning_points", EVERY_CALL, is_update=True)
for allowance in (1, 2, 5):
    for row in ("wide_value", "wide_key"):
        check(11, 4, allowance, "every_stage", EVERY_CALL, row, is_update=True)

# Those cancel at every stage. These make every call just after a cancel, and in the next round.
for is_update in (False, True):
    check(2049, 513, 5, "cancel_points", EVERY_CALL, is_update=is_update)
    check(2049, 513, 5, "turning_points", EVERY_CALL, is_update=is_update, follows_cancel=True)

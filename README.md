# ticksort
This package keeps a table sorted for a program that can't give up the processor for an unpredictable time, such as a spacecraft's control loop. You call `tick` once in each frame, and it does only as much of a merge sort as you allow. Before a sort starts, it tells you the most ticks that it can take. Readers keep seeing the previous finished order, and changes that arrive meanwhile wait in a bounded list.

## Getting started
A table has numbered *slots*, and each is empty or holds one *row* with a key and a value. A *round* sorts the rows by rising key, and equal keys by rising slot. Its work is counted in *steps*, and a step is at most one comparison and one move of a row. You set three limits: how many `slots` there are, how many changes may be `waiting` for the next round, and the `allowance` of steps for one tick.

Add the package to your project with `stet add PATH_TO_THIS_FOLDER flight/ticksort`, and put this in src/main.stet:

```stet
import flight/ticksort { Limits, Row, Table }

fn main() {
  limits = Limits { slots: 100, waiting: 8, allowance: 50 }
  Console.print("no round takes over {limits.worst_case().ticks} ticks")

  // This is the only call that takes memory. The blank row just fills what's unused.
  var table = Table.new(limits, blank: Row { slot: 0, key: 0, value: ' ' })
  table.submit(:put(Row { slot: 0, key: 30, value: 'b' }))
  table.submit(:put(Row { slot: 1, key: 10, value: 'a' }))

  for _frame in 0..10 {
    if table.is_round_due() { Console.print("this one takes up to {table.start().ticks}") }
    if table.tick() == :finished { Console.print("{table.rows().map(row => row.key)}") }
  }
}
```

Then `stet run` prints:

```text
no round takes over 17 ticks
this one takes up to 3
[10, 30]
```

There's a longer example in demo/main.stet, where changes arrive during a round, and one is refused and offered again.

That was an *ordinary* round, which sorts every row. When few rows have changed, an [update](#updates) is a shorter round that sorts only those. You can [cancel](#canceling-a-round) a round of either kind.

## What's proved
Each rule covers both kinds of round. All promises about memory and time are for native builds, and [not for JavaScript or Wasm](#which-builds-the-promises-cover).

- **No tick takes more steps than its allowance.** For each step it makes at most one comparison, one move and one look at a slot. Once the table is made, the only other call that does any of those is `submit`, which makes at most one move.
- **No round exceeds its announced steps or ticks.** Unless it's canceled, it has finished after that many ticks, whatever changes arrived meanwhile. No round announces more than `worst_case()`, whatever you cancel.
- **Readers never see a half-sorted table.** `rows()` is always in order, and changes only on the tick that finishes a round. It then shows exactly the result of the changes that were accepted before that round started.
- **A change is refused openly or never lost.** It's refused just when its slot doesn't exist, or when it has to wait and `free_places()` is 0. A refusal changes nothing. Accepted changes take effect in order, and each takes one free place if it has to wait, and otherwise none.
- **If no round is running or due, readers see every accepted change.** No round is due in a new table, or when a round finishes and no change was offered during it.
- **An update ends with exactly the order that an ordinary round would have given,** whatever rounds came before. Asking for one never announces more than an ordinary round would. It starts just when it announces fewer steps, and `progress.is_update` says whether it did.
- **Canceling never changes what readers see, and loses no change.** It leaves a round due, and keeps the progress figures and the percentage, which is below 100. `cancel` returns `true` just when a round is running, and otherwise changes nothing.
- **The figures are right.** Announcements and the methods of `Limits` follow the formulas below. A round announces what was forecast just before it started. A forecast made during a round is never too low, unless more changes are accepted or that round is canceled. `percent()` is the share of the announced steps that's been used, rounded down, during a round and after a cancel, and otherwise it's 100.
- **Every call listed under [The calls](#the-calls) ends, and none panics or recurses.** Apart from `Table.new`, which can run out of memory, none allocates or frees. [Dropping a table](#dropping-a-table) does free.
- **Moving a table changes nothing in it, and doesn't allocate,** even during a round. This is proved of one sample function, which moves tables through a record and a list. Put `claim never allocates` on your own code to have its moves checked.

The proofs cover tables of every size, and the package checks none of these rules at run time. They're checked for the types that this project's programs use, which include `Int` and `(u8, Int)` keys. Those on moving a table, on the work and memory of the calls that only read, and on a whole round from start to finish are checked for `(u8, Int)` keys alone.

## What's only tested
- A call does no work but its steps and a fixed overhead, so a cancel takes a fixed amount. The proofs count calls of the package's own functions for comparing, moving and looking, and only the tests show that no loop or copy goes around those. They count unoptimized code, and allow a change two copies, since a put to an empty slot copies the blank there first.
- A round takes just the steps that its formula gives, whatever the keys are, so the worst case is really reached.
- An update that follows a cancel counts its changes as described below.
- A table has the [size](#memory) given below, and its memory doesn't grow once it's made. `_ = take table` puts off its drop until that line, though Stet's rules would let a build free it sooner. These are measured on Linux.
- The blank row changes no figure that a later call gives.
- A table can't be copied. The compiler enforces that, and the tests confirm that it does.
- Another project can add the package and be released.
- JavaScript and Wasm builds give the same answers as native ones.
- The examples print what's shown, and the advice on choosing a waiting list and on replanning works.

The whole package is also compared with a plain model, and run on a million rows.

## The calls
Keys and values are of fixed size and own no memory. A key can be an integer, or a tuple, array or ordered record of them, but not a float. A table does no locking.

| Call | What it does |
|-|-|
| `Table.new(limits, blank)` | Makes an empty table. It writes to all of its [memory](#memory), so call it at start-up. |
| `table.submit(change)` | Accepts `:put(row)` or `:remove(slot)`, or fails with `:waiting_list_is_full` or `:no_such_slot`. |
| `table.is_round_due()` | Says whether no round is running, and there are new changes or the last round was canceled. |
| `table.next_round()` | Forecasts the most steps and ticks that an ordinary round could need if it were the next to start. |
| `table.start()` | Starts that round and announces its figures, or fails with `:round_is_running`. |
| `table.next_update()` | Forecasts what `start_update` would announce. During a round it may be too high, but is never above `next_round()`. |
| `table.start_update()` | Is like `start`, but asks for an update. |
| `table.tick()` | Takes up to `allowance` steps, and returns `:working`, `:finished` or `:idle`. |
| `table.cancel()` | Ends the running round at once, and returns whether there was one. |
| `table.rows()` | Lends the last finished order, without copying it. |
| `table.progress` | Has `is_running`, `is_update`, `is_canceled`, the steps and ticks `used` and `announced`, and `percent()`, for the running round or else the last one. |
| `table.waiting_count()` | Says how many changes are waiting. |
| `table.free_places()` | Says how many more changes can wait. |
| `limits.worst_case()` | Returns the most that any round can need. That's an ordinary round on a full table, with `2 * waiting` changes. |
| `limits.work_for(rows, changes)` | Returns the steps and ticks of an ordinary round on a table of a given size. |
| `limits.update_work_for(rows, changes)` | Returns those of the update's formula, even where an ordinary round would start instead. |

A change has to wait if a round is running or others are waiting. Otherwise it goes straight to its slot, so a new table can be filled at once. The whole waiting list is free again as soon as a round starts, unless [a cancel has overfilled it](#a-cancel-can-overfill-the-list).

Printing a `Refusal` allocates, so match on its case or use its `name` where that matters. Your own code may check that a number that it puts in a `Limits` or a slot is in range, and panic if it isn't.

## Ordinary rounds
An ordinary round takes

    changes + slots + rows * ceil(log2(rows))

steps: one to apply each waiting change, one to look at each slot, and one for each row in each merge pass. The announced total assumes that every waiting change adds a row, so a round may finish early.

## Updates
An update works the changed rows into the last finished order. You tick it like an ordinary round, and can mix the two kinds in any order. It announces

    1 + rows + changes * (4 + ceil(log2(changes)))

steps, however many slots there are. `rows` is the size of the last finished order. `changes` is the number of waiting changes, plus the number of different slots that other changes have named since the last finished round started. Only a cancel can leave some of each. **If that isn't fewer steps than an ordinary round would announce, an ordinary round starts instead.**

An update really takes

    1 + rows + waiting + 2 * changed + fresh * (1 + ceil(log2(fresh)))

steps. `waiting` is the number of waiting changes that it took, `changed` is the number of different slots that its changes name, and `fresh` is how many of those slots end up with a row. It applies each waiting change, looks at each changed slot, sorts the fresh rows, merges them with every row of the old order, retires each changed slot's mark, and takes one last step to show the new order. So it takes all that it announced if every change was a waiting put to a different slot, and otherwise fewer steps.

### Choosing a waiting list
Say that a queue has 4,000 rows in order, and an allowance of 200. In each frame it may get a change, then asks for an update if a round is due, and then ticks once. The changes that arrive during one update are the next one's work. So look for the fewest changes whose update is over before more than that many have arrived:

```stet
import flight/ticksort { Limits }

fn main() {
  limits = Limits { slots: 4096, waiting: 64, allowance: 200 }
  for frames_per_change in [2, 1] {
    for changes in 0..=limits.waiting {
      ticks = limits.update_work_for(rows: 4000, changes).ticks
      if ticks.ceil_div(frames_per_change) <= changes {
        Console.print("a list of {changes}, and seen within {2 * ticks - 1} ticks")
        break
      }
    }
  }
}
```
```text
a list of 11, and seen within 41 ticks
a list of 21, and seen within 41 ticks
```

| A change arrives | An update's steps | Its ticks | The waiting list that's needed | The longest that a change goes unseen |
|-|-|-:|-:|-:|
| Every second frame | `1 + 4000 + 11 * (4 + 4)` = 4,089 | 21 | 11 | 41 ticks |
| Every frame | `1 + 4000 + 21 * (4 + 5)` = 4,190 | 21 | 21 | 41 ticks |

The unluckiest change arrives just after an update's first tick. It waits for the other 20, and then for the 21 of the next update, which makes `2 * ticks - 1`. If the search finds nothing, you need a longer list or a larger allowance.

Use the most rows that your order can have. These figures hold so long as no round is longer than that update. An ordinary round of this queue takes 261 ticks, so sort it for the first time before the changes begin to arrive. If a burst fills all 64 places, that update takes up to 24 ticks.

## Canceling a round
After a cancel, the table is between rounds, and ticks are idle. `progress` keeps the canceled round's kind and figures, and `is_canceled` is true. You can start either kind of round straight away. It makes its own announcement, and its progress starts from zero.

**No change is undone.** Those that the round had taken show in the next round that finishes. Changes that were waiting go on waiting. Any that the round hadn't yet applied wait again, ahead of the others, and `waiting_count()` includes them.

### Replanning a busy queue
If no change is waiting after a cancel, you can put a new plan of any size at once. **If even one is waiting, every put has to wait behind it, and a large plan overflows the list.** In the queue below, 63 of the 4,000 puts would be accepted.

So empty the list first. A round applies the waiting changes in its first steps. Start one, give it enough ticks to take a step for each of those changes, and cancel again. Submit nothing in between, since that would have to wait too.

```stet
import flight/ticksort { Limits, Row, Table }

fn main() {
  limits = Limits { slots: 4096, waiting: 64, allowance: 200 }
  var table = Table.new(limits, blank: Row { slot: 0, key: 0, value: () })
  _ = table.start()
  table.submit(:put(Row { slot: 0, key: 7, value: () }))
  _ = table.cancel()
  Console.print("{table.waiting_count()} waiting after the cancel")

  // In a real loop, each of these ticks would have its own frame.
  ticks = table.waiting_count().ceil_div(limits.allowance)
  _ = table.start()
  for _ in 0..ticks { _ = table.tick() }
  _ = table.cancel()

  for slot in 0..4000 { table.submit(:put(Row { slot, key: -slot, value: () })) }
  Console.print("{table.waiting_count()} waiting after the whole plan")
}
```
```text
1 waiting after the cancel
0 waiting after the whole plan
```

Readers see the new plan when the next round finishes.

### A cancel can overfill the list
If you cancel a round before it has applied its changes, and others have arrived, up to `2 * waiting` can be waiting. New changes are then refused with `:waiting_list_is_full`. The next round takes them all, and each one over the limit still takes up a place until a step has applied it. So to tell whether there's room, ask `free_places()` and not `waiting_count()`. It's `waiting`, less the changes that are waiting, less those extra ones, and never below 0.

This can't happen if `allowance` is at least `waiting`, and a round always gets a tick before it's canceled.

## Memory
A table holds `4 * slots + 1` rows, `2 * waiting` changes and about 9.4 more bytes for each slot. When `Table.new` returns, all of that is resident. No later call brings in more, whatever the limits, the blank row and the kinds of key and value are.

**Holding that memory resident afterwards, against swapping, is the host's job,** as with `mlockall` on Linux. So are the program's code, the stack for calls that are made from deeper than where the table was made, and any rows that your own code builds. Apart from `Table.new`, no call copies a large row to the stack.

### Moving a table, and saving an order
**A table can't be copied, and nor can a record, a list or anything else that holds one.** A program that tries doesn't compile, though Stet does let a test write `copy table`. Two tables can't be compared either. Rows, changes, `Limits`, `Work` and `Progress` are ordinary values.

You can move a table at any time, by returning it from a function or storing it in a record or a list. You can also pass it on to be read or edited.

**But don't hand a whole table to or from a `shared` or `locked` provider, through a port.** Stet may rebuild whatever crosses there in new memory, as it does from inside `tasks.isolated`. Nothing is lost, but that allocates and takes as long as a copy. `claim never allocates` refuses such a call. Give the provider its table when you make it, and send it only changes.

To save a finished order, copy its rows into a list of your own. **That allocates,** and takes time that grows with the number of rows, outside any tick's allowance.

```stet
import flight/ticksort { Limits, Row, Table }

type Craft { table: Table<Int, Char> }

fn main() {
  limits = Limits { slots: 100, waiting: 8, allowance: 50 }
  var table = Table.new(limits, blank: Row { slot: 0, key: 0, value: ' ' })
  table.submit(:put(Row { slot: 0, key: 30, value: 'b' }))
  announced = table.start()

  var craft = Craft { table }  // This is a move, so using `table` again wouldn't compile.
  for _ in 0..announced.ticks { _ = craft.table.tick() }
  saved = copy craft.table.rows()  // This allocates a list.

  craft.table.submit(:remove(0))
  for _ in 0..craft.table.start().ticks { _ = craft.table.tick() }
  Console.print("{saved.size} saved, {craft.table.rows().size} left")
}
```
```text
1 saved, 0 left
```

### Dropping a table
**Dropping a table frees its memory, which takes time that grows with the table, outside any allowance.** With 24-byte rows, it has taken 0.5 to 2 ms for a million slots and 3 to 13 ms for 16 million, where a cancel takes about 1 µs.

**A table is dropped without your asking, as early as just after its last use,** and at the latest when its owner's block ends. So the line with its last `tick()` or `cancel()` can take that long. A development build may hide this by dropping it later. A table is also dropped when you overwrite it, when a list lets go of it, and when whatever holds it is dropped.

To choose the moment, write `_ = take table` where you have time to spare. The table keeps its memory until then.

```stet
import flight/ticksort { Limits, Row, Table }

fn main() {
  limits = Limits { slots: 1_000_000, waiting: 8, allowance: 1000 }
  var table = Table.new(limits, blank: Row { slot: 0, key: 0, value: 0 })
  _ = table.start()
  was_running = table.cancel()  // This is quick, since it isn't the table's last use.
  Console.print("canceled: {was_running}")

  Console.print("the urgent work is done")
  _ = take table  // This drops it. Without `take`, the line wouldn't put off the drop.
  Console.print("dropped")
}
```
```text
canceled: true
the urgent work is done
dropped
```

If a record or a list holds the table, `take` that instead. A `return` or a failure that leaves the block before that line drops the table on its way out. So let the function that has a deadline borrow the table, with `edit`, and keep its owner outside.

## Releasing your program
Your program may say `must not panic` and `must terminate`. Its first release proves that the package can't panic with your own types of key and value, which takes some seconds. **Each new type of key is proved afresh, so an untried one could reach the prover's limit,** and the release would then fail. Six kinds of nested array, tuple and record are tested, but try a release with your own key early.

`stet add` says that the package "has 1 loop that may not terminate". That's the `while` in `MergeSort.advance`, in src/sort.stet, which `tick` calls to do its merging. It does end, since each turn but the last uses at least one step of the allowance, but the check that prints the message leaves that proof to `stet prove`. To confirm it for your own types:
1. Write `must terminate` at the top of the main file of a program that calls `tick`. That covers your own loops too. To leave those out, write `claim terminates` in the function that calls `tick` instead.
2. Run `stet prove` or `stet release`. Either one fails unless that loop is proved to end. `stet check` isn't enough, though `stet check -v` lists the loop as left to the prover.

## Which builds the promises cover
**The promises about memory and time cover native builds: a development build, an optimized one and a release.** Those are that using or moving a table never allocates or makes memory grow, that a table has the size given above and keeps it until the moment that you choose, and that a call takes only the time of its steps and a fixed overhead. The measured times are for optimized code, and a development build is slower.

**They don't cover JavaScript** (`--js` or `--lib js`). There ticks do allocate, so the garbage collector can pause any call, and it decides when a dropped table is freed. In Node, a round of a million rows set off five or six collections, and its longest tick took over 1 ms.

**Nor do they cover Wasm,** where the engine decides which pages are resident, and when to compile the code.

**Everything else holds in every build.** You get the same orders, refusals, announcements, forecasts and counts of steps, ticks and free places.

## Speed
The proofs count comparisons and moves, and not time, so measure a tick on your own processor. `stet build bench/main.stet -o tmp/bench` builds the benchmark. It makes a new table, with 24-byte rows and a blank of zeros, and times nine ordinary rounds on random keys, **with the first round included.** These are the medians of 11 runs on one shared x86-64 machine:

| Rows | Making the table | Ticks of 1,000 steps | A median tick | The longest tick | The longest in the first round | A whole round | Std's sort, which can't pause |
|-:|-:|-:|-:|-:|-:|-:|-:|
| 1,000 | 0.07 ms | 11 | 2 µs | 14 µs | 5 µs | 0.02 ms | 0.015 ms |
| 100,000 | 2 ms | 1,800 | 2 µs | 64 µs | 27 µs | 4 ms | 3 ms |
| 1,000,000 | 15 ms | 21,000 | 3 µs | 252 µs | 120 µs | 94 ms | 42 ms |

It then times nine updates of the same table, each after puts to different random slots:

| Rows | Changes | An update's ticks | A median tick | The longest tick | A whole update | An ordinary round's ticks | A whole ordinary round |
|-:|-:|-:|-:|-:|-:|-:|-:|
| 1,000 | 10 | 2 | 3 µs | 5 µs | 0.004 ms | 11 | 0.02 ms |
| 4,000 | 11 | 5 | 4 µs | 6 µs | 0.016 ms | 52 | 0.1 ms |
| 100,000 | 100 | 102 | 4 µs | 30 µs | 0.4 ms | 1,800 | 4 ms |
| 1,000,000 | 1,000 | 1,014 | 5 µs | 65 µs | 6 ms | 21,000 | 94 ms |

**An update's median tick takes up to twice as long as an ordinary round's,** so measure both kinds when you choose an allowance.

That machine can interrupt a program at any time, and a rare tick of a few milliseconds turns up there in late rounds as well as first ones.

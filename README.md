# rowmem
A simulated memory that computes inside its own rows, so that millions of numbers can be added and compared without being read out. Its only instructions copy a row, invert a row, and overwrite three rows with their bitwise majority.

Each item, such as a parcel, gets one column, and its numbers go down that column with a bit in each row. The package turns an operation into binary row commands, finds room for it in the few rows where a majority is allowed, runs the commands on the host's 64-bit words, and returns the answer with its activation counts.

## Use it
Add this folder to a program with `stet add DIR local/rowmem`. Then grant it random numbers, below the entry that this adds to package.stet:

```
package local/rowmem sha384:…
  may use Random
```

```stet
import local/rowmem { Memory, constant }

fn main() {
  var memory = Memory.new(3)
  contents = memory.store([29_500, 1_200, 29_900], 15)
  packaging = memory.store([400, 90, 650], 10)

  gross = memory.add(contents, packaging, 16)  // With one bit more, the sum can't wrap.
  overweight = memory.compare(gross.numbers, :greater, constant(30_000))

  Console.print("{memory.load(gross.numbers)}")  // [29900, 1290, 30550]
  Console.print("{memory.load(overweight.numbers)}")  // [0, 0, 1]
  Console.print("{gross.activations}")  // 351 row activations (78 copies, 30 inversions, 45 majorities)
}
```

| Call | What it does |
|-|-|
| `Memory.new(item_count, layout)` | Makes a memory with a column for each item. The layout is optional. |
| `store(values, width)` | Stores one unsigned number for each item, in 1 to 64 bits. It refuses a value that doesn't fit. |
| `correct(numbers, corrections)` | Gives each listed item a new value, where the numbers lie. A `Correction` has a `position` and a `value`. |
| `constant(value)` | Stands for the same number in every column, and takes no rows. |
| `add(a, b, width)`, `subtract(a, b, width)` | Work modulo 2 to the power of `width`, which is from 1 to 64. |
| `compare(a, comparison, b)` | Gives 1 or 0 for `:less`, `:at_most`, `:equal`, `:not_equal`, `:at_least` or `:greater`. |
| `both(a, b)`, `either(a, b)`, `opposite(test)` | Give 1 for each item that both tests pick, that at least one picks, or that the test doesn't pick, and else 0. |
| `choose(test, a, b)` | Gives each picked item its number from `a`, and the others theirs from `b`. It's as wide as the wider of `a` and `b`. |
| `positions(test)` | Lists the picked items, counted from 0, in rising order. |
| `total(numbers, test)` | Adds up the picked items' numbers exactly, as an `i128`. |
| `least(numbers, test)`, `greatest(numbers, test)` | Give an `Extreme`, with a `value` and the lowest picked `position` that has it, or none if nothing is picked. |
| `load(numbers)`, `count(numbers)` | Read the numbers out, or only count those that aren't zero. |
| `free(numbers)`, `free_row_count()` | Give rows back, and say how many are free. |
| `trim()` | Gives up the host's memory that's being kept for freed rows. It's never refused, and counts no activations. |

An operation returns an `Answer`, with its `numbers`, its `activations` and the binary `commands` that ran. Operands may have different widths. Answers take up rows until you free them, and a call that finds too few fails with `:out_of_rows`.

A memory only accepts constants and its own `Numbers`. Every call, even `free`, refuses another memory's with `:other_memory`, and its own freed ones with `:freed`. If several operands are at fault, the first gives the reason, and either reason comes before `:out_of_rows`.

A copy of a memory and its original both know the numbers that were made before they parted, and freeing those in one leaves them in the other. Numbers made afterward are refused by the one that didn't make them, with either reason.

Numbers are told apart by random tags, so **the chance that a memory mistakes a given `Numbers` is at most 1 in 2 to the power of 62**, however often it's asked. The tags have no effect on answers, commands or activation counts. A fake `Random` that repeats itself, such as two with the same seed, gives equal tags. The calls that draw tags (`Memory.new`, `store` and the operations) aren't pure, so to run several memories at once, use `cores.map` and not `parallel.map`.

demo/main.stet checks five million parcels. Run it with `stet build demo/main.stet -o tmp/demo && tmp/demo`.

## Pick out parcels
Any numbers can serve as a *test*, which picks each item whose number isn't zero. So `constant(1)` picks them all. This lists the overweight parcels, and bills each parcel by the greater of its two weights:

```stet
import local/rowmem { Memory, constant }

fn main() {
  var memory = Memory.new(6)
  weight = memory.store([29_900, 1_290, 30_550, 31_000, 500, 31_000], 15)
  volumetric = memory.store([12_000, 4_000, 40_000, 31_000, 0, 9_000], 16)

  overweight = memory.compare(weight, :greater, constant(30_000)).numbers
  Console.print("{memory.positions(overweight)}")  // [2, 3, 5]

  is_dense = memory.compare(weight, :greater, volumetric).numbers
  billed = memory.choose(is_dense, weight, volumetric).numbers
  Console.print("{memory.total(billed, constant(1))}")  // 136400
}
```

`both`, `either`, `opposite` and `choose` are operations, like `add`, and may need up to three free rows beyond their answer's while they run. `positions`, `total`, `least` and `greatest` are *reports*. Like `count`, they're the host's own reads, so they change nothing, count no activations and work when no row is free.

## Correct a few parcels
`correct` changes stored or computed numbers where they lie, so you go on using the same `Numbers`:

```stet
import local/rowmem { Correction, Memory, constant }

fn main() {
  var memory = Memory.new(6)
  weight = memory.store([29_900, 1_290, 30_550, 31_000, 500, 31_000], 15)
  overweight = memory.compare(weight, :greater, constant(30_000)).numbers

  memory.correct(weight, [Correction { position: 2, value: 29_550 }])
  Console.print("{memory.load(weight)}")  // [29900, 1290, 29550, 31000, 500, 31000]
  Console.print("{memory.positions(overweight)}")  // Still [2, 3, 5]

  still_overweight = memory.compare(weight, :greater, constant(30_000)).numbers
  Console.print("{memory.positions(still_overweight)}")  // [3, 5]
}
```

Positions count from 0, and if one comes twice, the later value stands. Earlier answers stay as they were, and so do the numbers in a copy of the memory or in its original. An answer's `commands` and `activations` still describe how it was first worked out. Like `store`, it's the host's own write, so it counts no activations. It works when no row is free.

**A list that's refused corrects no item,** not even those before the fault. The reason is the first of these that applies:
1. `:is_constant`, `:freed` or `:other_memory`, even for an empty list.
2. `:no_such_item`, with the first position in the list that's past the last item.
3. `:too_wide`, with the item's position for the first value that doesn't fit the numbers' width.

## The memory
It's divided into sections, which by default have 512 rows of 65,536 columns. In each, row 0 always holds zeros, rows 1 to 5 are the compute rows, and the rest hold data. A `Layout` sets `columns`, `rows` and `compute_rows`. A command can name 1,024 sections of 1,024 rows, so the default layout has room for 67,108,864 items, and wider rows have more.

You can also write your own commands for a bare machine. Their binary form is at the top of commands.stet.

```stet
import local/rowmem/commands { Command, Row }
import local/rowmem/layout { Layout }
import local/rowmem/machine { Machine }

fn main() {
  var machine = Machine.new(Layout { columns: 64 }, 2)
  [a, b, c] = [1, 2, 3].map(index => Row { section: 0, index }) else return
  machine.write_row(a, [0b1100])
  machine.write_row(b, [0b1010])
  _ = machine.run([Command.majority(a, b, c).encode()])
  Console.print("{machine.read_row(a)}")  // [8]

  _ = machine.run([Command.copy_row(a, Row { section: 1, index: 1 }).encode()]) catch refused {
    Console.print("{refused}")  // command 0 was refused, because it combines rows from different sections
  }
}
```

## The host's memory
A row takes 512 bytes of the host's memory for every 4,096 items. That's one bit for each item, but the count is rounded up to a multiple of 4,096, whatever the layout. So **a row takes at least 512 bytes**, unless the memory has no items. A 15-bit number for each of 20 million items takes 38 MB, and for each of three items 7,680 bytes. Ten thousand such small memories need 77 MB for their rows, and about 95 MB in all.

Freed rows are kept for later numbers of the same width, but between calls a `Memory` never holds more than twice the rows that were once in use together. **A copy of a memory includes the kept rows,** and takes that much more time and space, until you call `trim`. After that, the memory and any copy made of it cost what the numbers in use cost. A trim leaves other copies alone, and later calls give the same answers, commands, counts and refusals as they would have without it. New numbers then have to get their rows from the host again, which is slower, and rows that you free afterward are kept as before.

What a trim gives up is free for the whole program to use. Stet's runtime decides when it goes back to the operating system, so the program's size may not fall at once. In our runs it did for numbers of 35 MB or more, and for smaller ones it had after a pause of three seconds.

## Speed
With the default layout, each bit takes 10 commands in each section to add, and 3 to compare (6 for `:equal` and `:not_equal`). With one-bit tests, `both`, `either` and `opposite` take at most 5 commands, and `choose` at most 12 for each bit.

A `Memory` gives every section the same commands, so it decodes them once. It follows each copy and inversion to see where a majority's inputs came from, and then runs every majority on all of the host's cores, reading those inputs where they lie. The compute rows never leave the host's registers and cache. A bare `Machine` carries out each command on its own rows, and gives the same answers and counts.

These are the best of five rounds of bench/main.stet for ten million items, on four cores of an AMD EPYC. The first use of a row can take twice as long or more.

| Width | `store` | `add` | `compare` | `count` | `load` |
|-|-:|-:|-:|-:|-:|
| 16 bits | 1.3 ms | 0.9 ms | 0.3 ms | 0.02 ms | 2 ms |
| 64 bits | 3.5 ms | 3.5 ms | 2 ms | 0.05 ms | 4 ms |

bench/parcels.stet stores, weighs and reads out 50 batches of 20 million parcels, and spends about 1.1 s in the package. Seven tenths of that is `store` and `load`, which wait for the host's memory.

The reports work on the rows where they lie. Apart from the list of positions, they need a few bytes of the host's memory for every 65,536 items. In bench/reports.stet, with 20 million 15-bit weights and one in a thousand picked, each report takes 0.3 to 0.5 ms, where reading out the test and scanning it takes 8 ms.

In bench/corrections.stet, correcting 100 of 20 million 15-bit weights takes 0.03 ms, as it does among 67 million, and correcting a million takes about 80 ms. To replace most of the items, `store` is faster.

In bench/copies.stet, copying a memory of 20 million 15-bit weights takes about 6 ms. Once seven 64-bit answers have been made and freed, it would take over 200 ms, but after a trim of about 5 ms it takes 6 ms again.

## What's proved
Whenever an operation gives an answer, that answer is proved right. That it gives one whenever there's room is only tested.

For a `Memory` that's given its own `Numbers`, with any items, widths and layout:
- Every item's sum, difference or comparison is the one that ordinary arithmetic gives. That's proved all the way from the values that you store to those that you load.
- Every item's answer from `both`, `either`, `opposite` or `choose` is the one that ordinary logic gives, for tests of any width. The first three have one bit, and a choice is as wide as the wider of `a` and `b`.
- `positions` lists every picked item once, in rising order, and nothing else. `total` is the exact sum of the picked items' numbers. `least` and `greatest` give the least or greatest of those numbers, at the lowest picked position that has it, and give none exactly when nothing is picked. A report is never refused unless its numbers or its test were freed, and it can't change the memory.
- `load` returns the numbers that were stored, with any corrections since, and `count` is the number of items whose number isn't zero.
- `store` succeeds exactly when it has one value for each item, each fits the width, and enough rows are free. `:too_wide` names the first value that doesn't fit.
- `correct` gives each listed item the last value that's listed for it, and every later call works from those values. It changes no other item and no other numbers, and it takes, moves and frees no rows.
- `correct` succeeds exactly when the numbers aren't a constant or freed, each position is an item's, and each value fits the width. Otherwise it gives the reason and the position that are listed under "Correct a few parcels".
- `correct` allocates none of the host's memory.
- No other call changes stored numbers, except that `free` takes away the ones that it's given. Those are refused with `:freed` from then on, whatever takes their rows.
- A memory never refuses its own numbers as another memory's.
- A refused operation, `correct` or `free` changes nothing, and a refused `store` leaves all stored numbers and free rows as they were.
- The layout allows all of an answer's `commands`, and its `activations` count their copies, inversions and majorities.
- No majority destroys a row that's still needed. Run one by one on the rows as they were at the time, an answer's commands would leave that answer in its rows and change no other stored row.
- Each `store` or answer gets one free row for each bit, and keeps no others. No row is given to two `Numbers` at once, and none is given a compute row or the row of zeros.
- Between calls, a memory keeps the host's memory for at most twice as many rows as it has ever had in use at once. A refused call never leaves it keeping more than before.
- After `trim`, a memory keeps the host's memory for no rows but those of the numbers that it holds. A trim is never refused, and changes no numbers, no rows that they lie in and no count of free rows. Freed numbers and another memory's are refused as before.
- The call that follows a trim gives the numbers or the report that it would have without it, and succeeds exactly when it would have. An operation runs the same commands, with the same counts.
- No call panics once it has its arguments. The proof leaves out two helpers whose counters aren't proved to fit: `Memory.keep`, which records new numbers, and `Activations.times`. An argument that's outside its type, such as a negative position, a width of 65 or a `Layout` of 100 columns, isn't refused: it panics in your own code, so check those that come from input.

For `Numbers` that may be another memory's:
- If two memories have different tags, each refuses the other's numbers with `:other_memory`, whatever their sizes, layouts and values, and whether or not the numbers were freed.
- A memory, even a copy, can only mistake one `Numbers` for another if two random tags were equal. Each new memory, `store` and answer draws its own tag, from 2 to the power of 62 values. That the draws are fair is assumed.
- `:other_memory` and `:freed` come ahead of `:out_of_rows`, and of any fault in a list of corrections. The first operand that's at fault gives the reason, even if the test means that it wouldn't be needed. These refusals change nothing either.

For a bare `Machine`:
- It accepts a batch exactly when the layout allows every command in it, and never one that combines rows from different sections. A refused batch changes nothing, and no batch makes it panic.
- After a batch, each cell holds what its section's commands leave there when they're run one by one. A majority leaves all three rows holding the majority of each column, a row that no command overwrites doesn't change, and the row of zeros stays zeros.
- `read_row` returns what a row holds, and `write_row` sets that row and no other. Both panic on a row that doesn't exist, and `write_row` also on the row of zeros or words of the wrong length.
- The counts of copies, inversions and majorities are those of the commands in the batch.
- Decoding a command undoes encoding it, and no other word decodes to that command.

What a command means is defined once, by `cell_after` in column.stet, for a `Memory` and a `Machine` alike. The proofs are about the source, and about calls that return. They assume that a parallel loop gives a plain loop's result and that the provider of `Random` doesn't panic, and they don't cover running out of the host's memory. No rule holds merely because the code checks its own answer at run time.

The first `stet prove` of a program that imports the package proves some of these claims again, which takes about 40 s on four cores.

## What's only tested
- That an operation succeeds when there's room. `choose` needs at most three free rows beyond its answer's. The others need at most two, or none if there are five compute rows.
- Which reason a `Memory` gives for a refusal, apart from `:freed`, `:other_memory` and the reasons of `correct`.
- Which reason and position a `Machine` gives for a refused batch, even when the reason is `:different_sections`.
- That a whole series of calls after a trim has the same commands, counts and refusals as without it. The proof compares only the next call, though every later answer is proved right.
- That a trim also gives up the room that recorded the freed numbers, and that a copy then takes no more bytes than if nothing had been freed, and at most twice the time.
- The size of a row in bytes, and the texts of the refusals.
- That correcting or trimming a copy of a memory leaves its original alone, and the other way round. That rests on Stet's rule that a copy is a value of its own, and has no claim.
- Which bits of a word hold each part of a command, that `rows()` counts two activations for a copy or an inversion and three for a majority, and the numbers of commands under Speed.
- The optimized build, with its vector code and threads, on every column of a sum, a comparison and a choice of 67,108,864 items, and on each report of that many and corrections among them.

The reports' times and their use of the host's memory were only measured, and so was that the time of `correct` goes by the length of its list.

The tests also compare the whole package with plain arithmetic and logic, the reports with scans of lists, a `Memory` with a bare `Machine`, that with a version that works a cell at a time, and several memories and their copies with a record of who holds what. They use none of the claims' definitions, so they guard against a slip in those.

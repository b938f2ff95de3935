# rowmem
rowmem is a Stet package that simulates a memory which computes inside its own rows, so that millions of numbers can be added and compared without being read out. The memory's only instructions copy a row, invert a row, and overwrite three rows with their bitwise majority.

Each item, such as a parcel, gets one column, and its numbers go down that column with a bit in each row. The package turns an operation into binary row commands and runs them on your computer, which is called the *host*. It returns the answer with a count of *activations*, or rows opened: two for a copy or an inversion, and three for a majority.

## Add and compare weights
Add this folder to a program with `stet add DIR local/rowmem`. Then grant it random numbers, below the entry that this adds to package.stet:

```
package local/rowmem sha384:…
  may use Random
```

Put this in src/main.stet, and run it with `stet run`:

```stet
import local/rowmem { Memory, constant }

fn main() {
  var memory = Memory.new(3)
  contents = memory.store([29_500, 1_200, 29_900], 15)
  packaging = memory.store([400, 90, 650], 10)

  gross = memory.add(contents, packaging, 16)  // With one bit more, the sum can't wrap.
  overweight = memory.compare(gross.numbers, :greater, constant(30_000))

  Console.print("{memory.load(gross.numbers)}")  // [29900, 1290, 30550]
  Console.print("{memory.load(overweight.numbers)}")  // [0, 0, 1]
  Console.print("{gross.activations}")  // 351 row activations (78 copies, 30 inversions, 45 majorities)
}
```

For five million parcels, run `stet build demo/main.stet -o tmp/demo && tmp/demo` in this folder.

## The calls
Numbers are unsigned, and have a *width* of 1 to 64 bits. Any numbers can serve as a *test*, which picks each item whose number isn't zero, so `constant(1)` picks them all. Positions count from 0.

| Call | What it does |
|-|-|
| `Memory.new(item_count, layout)` | Makes a memory with a column for each item. The layout is optional. |
| `store(values, width)` | Stores one number for each item. It refuses a value that doesn't fit. |
| `constant(value)` | Stands for the same number in every column, and takes no rows. |
| `add(a, b, width)`, `subtract(a, b, width)` | Work modulo 2 to the power of `width`. |
| `compare(a, comparison, b)` | Gives 1 or 0 for `:less`, `:at_most`, `:equal`, `:not_equal`, `:at_least` or `:greater`. |
| `both(a, b)`, `either(a, b)`, `opposite(test)` | Give 1 for each item that both tests pick, that at least one picks, or that the test doesn't pick, and else 0. |
| `choose(test, a, b)` | Gives each picked item its number from `a`, and the others theirs from `b`. It's as wide as the wider of `a` and `b`. |
| `positions(test)` | Lists the picked items, in rising order. |
| `total(numbers, test)` | Adds up the picked items' numbers exactly, as an `i128`. |
| `least(numbers, test)`, `greatest(numbers, test)` | Give an `Extreme`, with a `value` and the lowest picked `position` that has it, or none if nothing is picked. |
| `load(numbers)`, `count(numbers)` | Read the numbers out, or only count those that aren't zero. |
| `correct(numbers, corrections)` | Gives each listed item a new value. |
| `free(numbers)`, `free_row_count()` | Give rows back, and say how many are free. |
| `trim()` | Gives up the host's memory that's being kept for freed rows. |

The calls from `add` to `choose` are *operations*, and their operands may have different widths. Each returns an `Answer`, with its `numbers`, its `activations` and the binary `commands` that ran. No other call runs commands or counts activations, and only `store` and the operations need free rows.

### Pick out parcels
`positions`, `total`, `least` and `greatest` are *reports*. This lists the overweight parcels, and bills each parcel by the greater of its two weights:

```stet
import local/rowmem { Memory, constant }

fn main() {
  var memory = Memory.new(6)
  weight = memory.store([29_900, 1_290, 30_550, 31_000, 500, 31_000], 15)
  volumetric = memory.store([12_000, 4_000, 40_000, 31_000, 0, 9_000], 16)

  overweight = memory.compare(weight, :greater, constant(30_000)).numbers
  Console.print("{memory.positions(overweight)}")  // [2, 3, 5]

  is_dense = memory.compare(weight, :greater, volumetric).numbers
  billed = memory.choose(is_dense, weight, volumetric).numbers
  Console.print("{memory.total(billed, constant(1))}")  // 136400
}
```

### Correct a few parcels
`correct` changes stored or computed numbers where they lie, so you go on using the same `Numbers`. If a position comes twice, the later value stands. Earlier answers aren't worked out again, and an answer's `commands` and `activations` still describe how it was first made.

```stet
import local/rowmem { Correction, Memory, constant }

fn main() {
  var memory = Memory.new(6)
  weight = memory.store([29_900, 1_290, 30_550, 31_000, 500, 31_000], 15)
  overweight = memory.compare(weight, :greater, constant(30_000)).numbers

  memory.correct(weight, [Correction { position: 2, value: 29_550 }])
  Console.print("{memory.load(weight)}")  // [29900, 1290, 29550, 31000, 500, 31000]
  Console.print("{memory.positions(overweight)}")  // Still [2, 3, 5]

  still_overweight = memory.compare(weight, :greater, constant(30_000)).numbers
  Console.print("{memory.positions(still_overweight)}")  // [3, 5]
}
```

### Write your own commands
A bare `Machine` runs the commands that you give it. Their binary form is at the top of commands.stet.

```stet
import local/rowmem/commands { Command, Row }
import local/rowmem/layout { Layout }
import local/rowmem/machine { Machine }

fn main() {
  var machine = Machine.new(Layout { columns: 64 }, 2)
  [a, b, c] = [1, 2, 3].map(index => Row { section: 0, index }) else return
  machine.write_row(a, [0b1100])
  machine.write_row(b, [0b1010])
  _ = machine.run([Command.majority(a, b, c).encode()])
  Console.print("{machine.read_row(a)}")  // [8]

  _ = machine.run([Command.copy_row(a, Row { section: 1, index: 1 }).encode()]) catch refused {
    Console.print("{refused}")  // command 0 was refused, because it combines rows from different sections
  }
}
```

## Limits and refusals
**The memory is divided into sections,** which by default have 512 rows of 65,536 columns. In each, row 0 always holds zeros, rows 1 to 5 are the compute rows, where a majority is allowed, and the rest hold data. A `Layout` sets `columns`, `rows` and `compute_rows`. A command can name 1,024 sections of 1,024 rows, so the default layout has room for 67,108,864 items, and wider rows have more.

**Numbers take a row for each bit until you free them,** and a call that finds too few rows fails with `:out_of_rows`. While it runs, `choose` may need up to three free rows beyond its answer's. The other operations may need up to two, or none if there are at least five compute rows.

**A memory only accepts constants and its own `Numbers`.** Every call, even `free`, refuses another memory's with `:other_memory`, and its own freed ones with `:freed`. The first operand at fault gives the reason, even if the test means that it wouldn't be needed, and either reason comes before `:out_of_rows`.

**A list of corrections that's refused corrects no item,** not even those before the fault. The reason is the first of these that applies:
1. `:is_constant`, `:freed` or `:other_memory`, even for an empty list.
2. `:no_such_item`, with the first position in the list that's past the last item.
3. `:too_wide`, with the item's position for the first value that doesn't fit the numbers' width.

**Some mistakes panic, and aren't refused.** An argument that's outside its type, such as a negative position, a width of 65 or a `Layout` of 100 columns, panics in your own code, so check those that come from input. A `Machine`'s `read_row` and `write_row` panic on a row that doesn't exist, and `write_row` also on the row of zeros or words of the wrong length.

**A copy of a memory is a memory of its own.** It and its original both know the numbers that were made before they parted, and freeing, correcting or trimming in one leaves the other alone. Numbers made afterward are refused by the one that didn't make them, with `:freed` or `:other_memory`.

**Numbers are told apart by random tags,** so the chance that a memory mistakes a given `Numbers` is at most 1 in 2 to the power of 62, however often it's asked. The tags have no effect on answers, commands or counts. A fake `Random` that repeats itself, such as two with the same seed, gives equal tags. `Memory.new`, `store` and the operations draw tags, and so aren't pure: to run several memories at once, use `cores.map` and not `parallel.map`.

## The host's memory
<!-- A test in rowmem.tests reads the next sentence. Keep its first three words, and its two figures in this order. -->
A row takes 512 bytes of the host's memory for every 4,096 items. The count is rounded up, whatever the layout, so **a row takes at least 512 bytes** unless the memory has no items. A 15-bit number for each of 20 million items takes 38 MB, and for each of three items 7,680 bytes. Ten thousand such small memories need about 95 MB in all. Apart from the list of positions, a report needs a few bytes for every 65,536 items.

Freed rows are kept for later numbers of the same width, but between calls a memory never holds more than twice the rows that were once in use together. **A copy of a memory includes the kept rows,** and takes that much more time and space, until you call `trim`. After a trim, a copy takes at most twice as long as one of a memory that has only ever held the same numbers, going by the best of five. New numbers then have to get their rows from the host again, which is slower, and rows that you free afterward are kept as before.

**The program's size may not fall at once after a trim,** though the whole program can use what was given up. Stet's runtime decides when that goes back to the operating system. In our runs it did so at once for numbers of 35 MB or more, and for smaller ones after a pause of three seconds.

## Speed
With the default layout, each bit takes 10 commands in each section to add, and 3 to compare (6 for `:equal` and `:not_equal`). With one-bit tests, `both`, `either` and `opposite` take at most 5 commands, and `choose` at most 12 for each bit.

A `Memory` only carries out the majorities, on all of the host's cores, and reads their inputs from wherever the copies and inversions would have taken them. A bare `Machine` moves every word, and gives the same answers and counts.

These times are from four cores of an AMD EPYC. The table has the best of five rounds of bench/main.stet for ten million items, and the first use of a row can take twice as long or more.

| Width | `store` | `add` | `compare` | `count` | `load` |
|-|-:|-:|-:|-:|-:|
| 16 bits | 1.3 ms | 0.9 ms | 0.3 ms | 0.02 ms | 2 ms |
| 64 bits | 3.5 ms | 3.5 ms | 2 ms | 0.05 ms | 4 ms |

The other benchmarks have 20 million parcels with 15-bit weights:
- Weighing 50 such batches takes about 1.1 s, mostly in `store` and `load` (bench/parcels.stet).
- With one parcel in a thousand picked, a report takes 0.3 to 0.5 ms, where reading out the test and scanning it takes 8 ms (bench/reports.stet).
- The time of `correct` goes by the length of its list, and not by the number of items. It takes 0.03 ms for 100 and about 80 ms for a million, so to replace most of the items, `store` is faster (bench/corrections.stet).
- A copy takes about 6 ms. Once seven 64-bit answers have been made and freed it takes over 200 ms, until a trim of about 5 ms (bench/copies.stet).

## What's proved
Whenever the memory gives an answer, that answer is proved to be the one that ordinary arithmetic or logic gives, for any items, widths and layout. Computing never harms the numbers that you've stored, and a call that's refused changes none of them. A command that combines rows from different sections is always refused. That an operation does give an answer whenever there's room is only tested.

In detail, for a `Memory` that's given its own `Numbers`:
- **Answers.** The operations, the reports, `load` and `count` give just what the table of calls says, all the way from the values that you store and correct. A call that only reads is never refused unless its numbers or its test were freed.
- **Commands.** The layout allows all of an answer's `commands`, and its `activations` count their copies, inversions and majorities. Run one by one, they would leave that answer in its rows and change no other stored row, so no majority destroys a row that's still needed.
- **Storing.** `store` succeeds exactly when it has one value for each item, each fits the width, and enough rows are free. `:too_wide` names the first value that doesn't fit.
- **Correcting.** `correct` gives each listed item its last listed value, and changes nothing else. It's refused exactly for the reasons listed above, and allocates none of the host's memory.
- **Keeping.** No other call changes stored numbers, except that `free` takes away the ones that it's given. Those are refused with `:freed` from then on, whatever takes their rows. A memory never refuses its own numbers as another's.
- **Rows.** Each `store` or answer gets one free data row for each bit, and no row is given to two `Numbers` at once. A refused call takes no rows.
- **The host's memory.** A memory keeps to the limit of twice the rows, and a refused call never leaves it holding more than before.
- **Trimming.** A trim is never refused, keeps no freed rows, and changes no numbers and no count of free rows. The next call gives the same answer, commands and counts as without it, and succeeds exactly when it would have.
- **Panics.** No call panics once it has its arguments. This leaves out two helpers whose counters aren't proved to fit, `Memory.keep` and `Activations.times`.

For `Numbers` that may be another memory's:
- Two memories with different tags refuse each other's numbers with `:other_memory`, even freed ones. Faults in operands are reported in the order given above.
- A memory, even a copy, can only mistake one `Numbers` for another if two random tags were equal. Each new memory, `store` and answer draws its own.

For a bare `Machine`:
- It accepts a batch exactly when the layout allows every command in it. A refused batch changes nothing, and no batch makes it panic.
- After a batch, each cell holds what its section's commands leave there when they're run one by one, and the counts are those of the commands. A majority leaves all three rows holding the majority of each column, a row that no command overwrites doesn't change, and the row of zeros stays zeros.
- `read_row` returns what a row holds, and `write_row` sets that row and no other.
- Decoding a command undoes encoding it, and no other word decodes to that command.

The proofs are about the source, and about calls that return. They assume that a parallel loop gives a plain loop's result, and that the provider of `Random` is fair and doesn't panic. They don't cover running out of the host's memory. No rule holds merely because the code checks its own answer at run time. The first `stet prove` of a program that imports the package proves some of the claims again, which takes about a minute on four cores.

## What's only tested
- The number of free rows that's enough for an operation.
- Which reason `Memory.new` gives for a refusal, which of its reasons `store` gives, and which reason and position a `Machine` gives, even for `:different_sections`.
- That a whole series of calls after a trim has the same commands, counts and refusals as without it.
- That a trim also gives up the room that recorded the freed numbers, so that a copy pays no bytes for them, and the limit on a copy's time.
- That a copy and its original leave each other alone, which rests on Stet's rule that a copy is a value of its own.
- The size of a row in bytes, the texts of the refusals, and which bits of a word hold each part of a command.
- How many activations each command counts for, and the numbers of commands under Speed.
- The optimized build, with its vector code and threads, on up to 67,108,864 items.

The other times, and the reports' use of the host's memory, were only measured. The tests also compare the package with plain models that use none of the claims' definitions, and so guard against a slip in those.

## Where things are
| Path | What's there |
|-|-|
| rowmem.stet | `Memory`, with its calls and their claims. The terms that those use are in definitions.stet. |
| commands.stet, layout.stet, machine.stet | The commands, which of them a layout allows, and the bare `Machine`. |
| column.stet | `cell_after`, which defines what a command means, for a `Memory` and a `Machine` alike. |
| compile/ | Turns an operation into a circuit of majorities, and fits that into the compute rows. Start at plan.stet. |
| host/ | Holds the rows (block.stet), turns commands into steps (translate.stet), runs those (routine.stet) and makes the reports (reports.stet). |
| Each proofs/ folder | Lemmas. proofs/found/ holds what the prover has saved. |
| tests/ | Tests of the package as a user sees it. Most share the plain model in model.tests, or the parcels in samples.tests. |
| test/, bench/ | Scripts that run this page's examples and the largest inputs, and the benchmarks. |

To check a change, run `stet prove --thorough`, and then `stet test --thorough --scripts`. NOTES.md lists the rules that must always hold.

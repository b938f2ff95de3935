# Notes

## Open questions
- **Should a `Memory` refuse another memory's `Numbers`?** Taken as no, so it's up to the caller not to mix them. It may mistake them for its own without warning: `load`, `count` and the operations then use the wrong numbers, and `free` takes the wrong ones away. A copy of a memory does the same with numbers that were made after the two parted. Giving each `Numbers` a random id would stop both, but every program that imports the package would then have to grant it `may use Random`.

## Rules that must always hold
1. Every column's answer is the one that ordinary integer arithmetic gives at its width.
2. A row that's still needed is copied before a majority destroys it, so computing never changes a number that I stored.
3. A command that combines rows from different sections is refused, even a copy or an inversion, and so is a majority outside the compute rows.
4. A call that's refused changes nothing.
5. The numbers that I read back are the ones that I stored. One that doesn't fit is refused, and never cut short.
6. An answer's commands, run on a bare machine, give the same numbers and the same counts.

## Other rules
- Numbers are unsigned, have 1 to 64 bits, and wrap at the given width.
- An activation is the opening of one row, so a copy or an inversion takes two, and a majority three.
- A `Memory` may carry out a copy or an inversion by reading from its source. A bare `Machine` moves every word.
- A row's length is a multiple of 64 columns, and a section has at least three compute rows.
- The host's own reads and writes (`store`, `load` and `count`) aren't commands, and count no activations.
- Commands open whole rows, so a section that's partly full costs as many activations as a full one.
- With fewer than five compute rows, an operation may need up to two free rows beyond its answer's while it runs.
- A `store` finds a value that's too wide as it writes, so while it runs it needs the host's memory for its rows even if it's then refused.
- Numbers that were freed are refused with `:freed`, even by `free`. Freeing a constant does nothing.
- `Machine.read_row` and `write_row` panic on a row that doesn't exist, and `write_row` on the row of zeros or words of the wrong length.

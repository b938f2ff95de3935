# Notes

## Open questions
There are none.

## Rules that must always hold
1. Every column's answer is the one that ordinary integer arithmetic gives at its width, or that ordinary logic gives.
2. A row that's still needed is copied before a majority destroys it, so computing never changes a number that I stored.
3. A command that combines rows from different sections is refused, even a copy or an inversion, and so is a majority outside the compute rows.
4. A call that's refused changes nothing, in any memory. So a refused list of corrections corrects no item.
5. The numbers that I read back are the ones that I stored, with any corrections that I've made since. One that doesn't fit is refused, and never cut short.
6. An answer's commands, run on a bare machine, give the same numbers and the same counts. They describe how it was first worked out, whatever is corrected later.
7. A memory never answers from, or frees, any numbers but the ones that I named. If that rests on chance, the chance of mistaking a given `Numbers` is at most 1 in 2 to the power of 60.
8. A memory never refuses its own unfreed numbers as another's.
9. Answers, commands and activation counts are the same on every run.
10. A memory doesn't grow with how many numbers it has freed.
11. A report covers every item that its test picks, exactly once, and nothing else.
12. A correction changes only the items that I list, and only in the numbers that I name. Earlier answers stay as they were, and so do a copy of the memory and its original.
13. Every later call sees the corrected values.
14. After a trim, a memory keeps none of the host's memory for rows that were freed.
15. A trim never changes what any later call answers, in that memory or in any other copy.

## Other rules
- Numbers are unsigned, have 1 to 64 bits, and wrap at the given width.
- An activation is the opening of one row, so a copy or an inversion takes two, and a majority three.
- A `Memory` may carry out a copy or an inversion by reading from its source. A bare `Machine` moves every word.
- A row's length is a multiple of 64 columns, and a section has at least three compute rows.
- The host's own reads and writes (`store`, `correct`, `load`, `count` and the reports) aren't commands, and count no activations.
- Commands open whole rows, so a section that's partly full costs as many activations as a full one.
- With fewer than five compute rows, a sum, a difference or a comparison may need up to two free rows beyond its answer's while it runs. In any layout, `both`, `either`, `opposite` and `choose` may need up to three.
- With the default layout and one-bit tests, `both`, `either` and `opposite` take at most 5 commands in each section, and `choose` at most 12 for each bit.
- A constant is as wide as its value needs, and 0 has one bit. That's the width that `choose` goes by.
- Freed numbers and another memory's are refused even where the test means that they wouldn't be needed.
- A report doesn't read the numbers out. Beyond the list of positions, it uses at most two bits of the host's memory for each item, plus a few megabytes.
- On 20 million 15-bit numbers with one in a thousand picked, a report takes at most a third as long as reading them out and scanning them.
- A `store` finds a value that's too wide as it writes, so while it runs it needs the host's memory for its rows even if it's then refused.
- The time that `correct` takes, and its use of the host's memory, go by the length of its list and not by the number of items.
- `correct` refuses a value that's too wide even if a later one would replace it. A position past the last item, anywhere in the list, gives the reason first.
- A value that's too wide is refused with the text "the value for item 100 has more bits than the width allows", by `store` and `correct` alike. The number is the item's position, and not a place in the list.
- After a trim, a copy takes at most twice as long as one of a memory that has only ever held the same numbers, going by the best of five.
- Freeing a constant does nothing.
- `Machine.read_row` and `write_row` panic on a row that doesn't exist, and `write_row` on the row of zeros or words of the wrong length.

# Notes

## Rules that must always hold
1. Every column's answer is the one that ordinary integer arithmetic gives at its width, or that ordinary logic gives.
2. A row that's still needed is copied before a majority destroys it, so computing never changes a number that I stored.
3. A command that combines rows from different sections is refused, even a copy or an inversion, and so is a majority outside the compute rows.
4. A call that's refused changes nothing, in any memory.
5. Every call sees the numbers that I stored, with any corrections that I've made since. A value that doesn't fit is refused, and never cut short.
6. A correction changes only the items that I list, in the numbers and the memory that I name. It never reaches an earlier answer, or another copy of the memory.
7. An answer's commands, run on a bare machine, give the numbers and the counts that it had when it was first worked out.
8. A memory never refuses its own unfreed numbers as another's, and never answers from, or frees, any numbers but the ones that I named. If the second part rests on chance, the chance of mistaking a given `Numbers` is at most 1 in 2 to the power of 60.
9. A report covers every item that its test picks, exactly once, and nothing else.
10. Answers, commands, activation counts and refusals are the same on every run, whether or not the memory or any copy of it was trimmed.
11. A memory doesn't grow with how many numbers it has freed, and after a trim it keeps none of the host's memory for their rows.

## Other rules
These are the ones that neither SPEC.md nor README.md gives.
- Commands open whole rows, so a section that's partly full costs as many activations as a full one.
- A constant is as wide as its value needs, and 0 has one bit. That's the width that `choose` goes by.
- Freeing a constant does nothing.
- A row's length is a multiple of 64 columns, and a section has at least three compute rows.
- Beyond the list of positions, a report may use at most two bits of the host's memory for each item, plus a few megabytes.
- On 20 million 15-bit numbers with one in a thousand picked, a report takes at most a third as long as reading them out and scanning them.
- A `store` finds a value that's too wide as it writes, so while it runs it needs the host's memory for its rows even if it's then refused.
- `correct` refuses a value that's too wide even if a later one would replace it.
- `store` and `correct` both refuse a value that's too wide with the text "the value for item 100 has more bits than the width allows", where 100 is the item's position.

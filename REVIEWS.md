# Reviews

## 2027-01-09, at fd22dda
**No bug found.** Everything was tried from a separate program that adds the package as README.md says, in an optimized build unless it's called a test.

What I tried:
- About 900,000 operations, 300,000 corrections and 360,000 sets of reports, in random series with stores, frees and copies of the memory, against plain lists. They had 0 to 3 million items, widths from 1 to 64, 3 to 40 compute rows, constants, repeated operands, many ties, and refused stores and corrections. I built it with and without AVX-512. Every answer and reason was right, and no copy saw another's corrections.
- For the small memories, each answer's commands on a bare machine whose unused rows held noise. They gave the same numbers and counts, and left the stored rows alone.
- Operations with just the free rows that README.md says are enough. None was refused, and none took more commands than it promises for logic and choices.
- 100 corrections among 20 million and 134 million items (0.03 and 0.04 ms), a million for one item, and twelve copies of 3 million items corrected and added to side by side.
- Three million rounds of storing, correcting and freeing, which took no more of the host's memory than a thousand did.
- Each reason for which a bare machine refuses a command, and another memory's numbers in plain, generated and simulated tests.

For the owner to decide. Each looks deliberate, but could hurt a user:
1. **A refused list corrects nothing.** Among 200 items, correcting item 0 and then item 200 gives `:no_such_item(200)`, and item 0 keeps its old value. Someone who reads the ticket's "stops at", and sends only the rest of the list again, would lose the earlier corrections. This is question 1 in NOTES.md, and README.md warns of it.
2. **Some bad arguments panic, and can't be caught as a refusal.** A position of -1, a width of 0 or 65 (as from `add(w, w, w.width + 1)` on 64 bits) and a layout of 100 columns each stopped the caller's program. So did `Machine.read_row` on a row that doesn't exist.
3. **The text of `:too_wide` misleads for a correction.** Correcting item 100 to 40000 in 15 bits prints "value 100 has more bits than the width allows". The 100 is the item's position, but it reads as the value, or as a place in the list.
4. **A fake `Random` that repeats lets a memory change the wrong numbers.** In a test, I made two memories that each had a fresh `FakeRandom.new()`. The second accepted the first's numbers in `correct`, and overwrote an item of its own. README.md warns of equal tags, and it didn't happen with the usual `Random`.

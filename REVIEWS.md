# Reviews

## 2027-01-09, at fd22dda
**No bug found.** Everything was tried from a separate program that adds the package as README.md says, in an optimized build unless it's called a test.

What I tried:
- About 900,000 operations, 300,000 corrections and 360,000 sets of reports, in random series with stores, frees and copies of the memory, against plain lists. They had 0 to 3 million items, widths from 1 to 64, 3 to 40 compute rows, constants, repeated operands, many ties, and refused stores and corrections. I built it with and without AVX-512. Every answer and reason was right, and no copy saw another's corrections.
- For the small memories, each answer's commands on a bare machine whose unused rows held noise. They gave the same numbers and counts, and left the stored rows alone.
- Operations with just the free rows that README.md says are enough. None was refused, and none took more commands than it promises for logic and choices.
- 100 corrections among 20 million and 134 million items (0.03 and 0.04 ms), a million for one item, and twelve copies of 3 million items corrected and added to side by side.
- Three million rounds of storing, correcting and freeing, which took no more of the host's memory than a thousand did.
- Each reason for which a bare machine refuses a command, and another memory's numbers in plain, generated and simulated tests.

For the owner to decide. Each looks deliberate, but could hurt a user:
1. **A refused list corrects nothing.** Among 200 items, correcting item 0 and then item 200 gives `:no_such_item(200)`, and item 0 keeps its old value. Someone who reads the ticket's "stops at", and sends only the rest of the list again, would lose the earlier corrections. This is question 1 in NOTES.md, and README.md warns of it.
2. **Some bad arguments panic, and can't be caught as a refusal.** A position of -1, a width of 0 or 65 (as from `add(w, w, w.width + 1)` on 64 bits) and a layout of 100 columns each stopped the caller's program. So did `Machine.read_row` on a row that doesn't exist.
3. **The text of `:too_wide` misleads for a correction.** Correcting item 100 to 40000 in 15 bits prints "value 100 has more bits than the width allows". The 100 is the item's position, but it reads as the value, or as a place in the list.
4. **A fake `Random` that repeats lets a memory change the wrong numbers.** In a test, I made two memories that each had a fresh `FakeRandom.new()`. The second accepted the first's numbers in `correct`, and overwrote an item of its own. README.md warns of equal tags, and it didn't happen with the usual `Random`.

## 2027-01-09, second review, at 13f3e85
**No bug found.** I looked where the review above didn't, from a separate program that adds the package as README.md says.

What I tried:
- The fewest free rows that each operation needs, in 1.7 million combinations of widths, constants, repeated operands and 3 to 9 compute rows. Every answer was right. None needed more than two rows beyond its answer's, or any with five compute rows or more.
- Changing one argument at a time, to compare answers and times: up to 1,000 compute rows, 64 to 2 to the power of 56 columns, widths from 1 to 64, and rows scattered by 500 frees. No time was out of proportion.
- 4.3 billion items, with corrections, positions and extremes at and past 2 to the power of 32, and a total of 96 bits.
- Undoing: going back to saved copies and `Frozen` ones after corrections, and then naming numbers from the history that was dropped. Also corrections built from the memory's own reports.
- 24 memories at once under `cores.map`, and 64 totals at once on one memory under `cores.map` and `parallel.map`.
- A bare machine against a model, with hand-encoded commands, rows copied or inverted onto themselves, rows of 1 to 1,031 words, and 1,024 sections of 1,024 rows. Also a difference and a choice replayed on one, with scattered rows, for a million items and for 1,024 sections.
- The last three points on one, three and four cores, and in a development build and a release of the caller. `stet release` of the package passes too, and the demo and README.md's fourth example run as it says.
- The promised times of the reports, on one core and without AVX-512. Each took at most about a tenth as long as a scan. Over 3,000 answers of random widths for 20 million items, the host's memory levelled off near the promised limit.

I didn't try a build for another processor, Wasm or JavaScript.

For the owner to decide, after the four points above. Neither gives a wrong answer:
5. **A copy of a memory also copies the rows that were freed.** With just one 15-bit weight for each of 20 million items (38 MB), a copy took 6 ms. After seven 64-bit answers had been made and freed, a copy of the same numbers took 213 ms, and the program reached 2.2 GB. README.md says that freed rows are kept, but not that each copy pays for them, and no call gives them back.
6. **A small memory takes more of the host's than README.md suggests.** It says that a row takes one bit for each item, but a row takes at least 512 bytes. Ten thousand memories that each held three 15-bit numbers took 95 MB.

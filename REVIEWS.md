# Reviews

## 2027-01-08, at 2950d8e
**No bug found.**

### What was tried
All of it ran from a separate project that imports the package.
- 4,000 random drives, each with 120 steps of writes, flushes, compactions, shrinks and reads, against a plain table and a separate tally of the report's counts. They had 1 to 3,000 addresses, 1 to 5,000 pages a block, errors up to 255, 0 to 65,535% spare, and rooms and budgets up to the largest Int. Each one also matched a drive with no limit on its labels, whose error was their reach.
- The label's size for every error and every room from 6 to 2,059, at ten block sizes. Rooms from the smallest Int up to 5 are refused with their own figure, and so is a drive with too much flash.
- Every regular stride from every start in a group, at four errors: one segment and no extra read.
- Times for some 60 mixes of write pattern, capacity (up to 2^23), block, buffer, budget, room and `compact_after`. A page put on flash took from 50 ns to 1.6 µs.
- README.md's example, the demo's tables, the figures for a room of 64, and the benchmark at 2^25 addresses. All gave the sizes that it states.

### Gaps for the owner to decide
None of these breaks a stated rule. Pages are one byte, and other options have their defaults.
1. **A shrink can leave the map larger than it found it.** Take 65,536 addresses, write them all in order, then write offset 10 of each group again and flush. The map is 11,776 bytes. `shrink(11_775)` returns false and leaves 12,288, since compacting cuts a hole in each line, and a group with two segments isn't worth rewriting. Rewritten, the map would be 10,496. A budget shrinks by the same steps.
2. **With no spare flash, a shrink can cost many writes and gain nothing.** Take 65,536 addresses and `spare_percent: 0`, write them all in order, then write offsets 10 and 100 of each group, flushing after each. The map is 13,568 bytes. `shrink(13_567)` makes 2,519,295 flash writes, returns false and leaves 14,369. With 20% spare, a shrink by one byte makes 18,944 writes and succeeds.
3. **A report gives no sign that it left out buffered writes.** After 20,000 writes to a drive of 2,000 addresses, it shows no segments and no flash writes. README.md warns of this.
4. **A number outside its option's type panics in the caller,** where a room that's too small is a failure that can be caught. That was seen for a capacity of 0, a budget of -1 and `shrink(-1)`, each read at run time. README.md's table gives no range for the capacity.

### What's called proved
Two slips were put into a scratch copy, and all 344 claims were still proved. The committed code has neither.
- A shrink marked one group as rewritten without rewriting it. So "no group is worth rewriting" rests on the drive's own record of its rewrites.
- A new drive's counts of reads, extra reads and flushes over budget started at 7. So the claims cover what each call adds to them, and not their totals.

## 2027-01-08, at ee163c9
**No bug found,** though the first gap below goes against the wording of a rule in NOTES.md.

### What was tried
This review looked at the figures that README.md calls only tested, at real page sizes, and at what an importer meets. The gaps above still stand.
- 1,500 random drives against a separate model of the whole drive, with its own fit, cover sizes, compaction, reclaiming and shrink. After each of 1.9 million calls, the answer, the map's bytes, the peak, the label's bytes and every count in the report agreed. Pages had 3 to 4,096 bytes, and drives were copied and rolled back partway. The model follows the code in where a line starts, which slope it takes and which block wins a tie.
- Times and memory for some 35 mixes. They included tiny flushes after a huge one, a compaction or a shrink after every write, reversed, interleaved and power-of-two addresses in a large buffer, a drive overwritten 256 times, and pages of 4 KiB to 16 MiB. Only a drive that never compacts, or almost never, slowed down as it ran, which README.md warns of.
- Addresses out to the ends of Int, wrong page sizes, a caller that changes a page after writing or reading it, a table of no reports, and a workload that fails partway through a comparison.
- `stet release` of the package, and `stet prove` and `stet release` of a program that imports it. All passed, and that first proof took 48 s.

### Gaps for the owner to decide
Pages are one byte, and other options have their defaults.
1. **A line can be much shorter than the error allows, so a comparison can undersell an error.** NOTES.md says "A fit makes each line as long as the error allows". That's only so among lines that are exact at their first address.
   - Take 65,536 addresses and an error of 2, write in order those whose remainder by 16 is under 8, and flush. The report has 2,048 segments and 30,720 bytes, and it takes an error of 3 to get 256 and 18,176.
   - An error of 2 allows those 256 too. In each group, a line with a slope of a half that starts two pages after the first address's is within 2 of every page, stays in the run and fits today's format.
   - With a third of the addresses skipped at random, such lines made the model's map 8% smaller at an error of 1, and 3% at 4.
   - It isn't counted as a bug, since the owner gave that rule as one that doesn't change the program, and the budget ticket's case 7 asks for today's 193,382 bytes. With longer lines, the model gives 193,200. So either the rule's wording or that figure has to change.
2. **A caller can't catch a comparison's `Problem` at the call, if the workload writes.** `compare_errors(options, [0, 4], (edit drive) => drive.write(0, "a")) catch e { … }` doesn't compile, since the comparison and the workload can both fail with a `Problem`. Nor does `catch Problem(p)` or `catch :too_little_label_room(r)`. The compiler suggests wrapping the call in a function of your own, which works and gives the right message. README.md doesn't mention it.
3. **A large drive with tiny blocks takes much memory, however little is written.** With 2^28 addresses and one page a block, 100,000 writes took 14.5 GiB, for a map of 34 MB. The largest drive with the default blocks took 1.7 GiB, with pages of 4 KiB. README.md gives the limit of 2^32 pages, and no cost for each block.

# Reviews

## 2027-01-08, at 2950d8e
**No bug found.**

### What was tried
All of it ran from a separate project that imports the package.
- 4,000 random drives, each with 120 steps of writes, flushes, compactions, shrinks and reads, against a plain table and a separate tally of the report's counts. They had 1 to 3,000 addresses, 1 to 5,000 pages a block, errors up to 255, 0 to 65,535% spare, and rooms and budgets up to the largest Int. Each one also matched a drive with no limit on its labels, whose error was their reach.
- The label's size for every error and every room from 6 to 2,059, at ten block sizes. Rooms from the smallest Int up to 5 are refused with their own figure, and so is a drive with too much flash.
- Every regular stride from every start in a group, at four errors: one segment and no extra read.
- Times for some 60 mixes of write pattern, capacity (up to 2^23), block, buffer, budget, room and `compact_after`. A page put on flash took from 50 ns to 1.6 µs.
- README.md's example, the demo's tables, the figures for a room of 64, and the benchmark at 2^25 addresses. All gave the sizes that it states.

### Gaps for the owner to decide
None of these breaks a stated rule. Pages are one byte, and other options have their defaults.
1. **A shrink can leave the map larger than it found it.** Take 65,536 addresses, write them all in order, then write offset 10 of each group again and flush. The map is 11,776 bytes. `shrink(11_775)` returns false and leaves 12,288, since compacting cuts a hole in each line, and a group with two segments isn't worth rewriting. Rewritten, the map would be 10,496. A budget shrinks by the same steps.
2. **With no spare flash, a shrink can cost many writes and gain nothing.** Take 65,536 addresses and `spare_percent: 0`, write them all in order, then write offsets 10 and 100 of each group, flushing after each. The map is 13,568 bytes. `shrink(13_567)` makes 2,519,295 flash writes, returns false and leaves 14,369. With 20% spare, a shrink by one byte makes 18,944 writes and succeeds.
3. **A report gives no sign that it left out buffered writes.** After 20,000 writes to a drive of 2,000 addresses, it shows no segments and no flash writes. README.md warns of this.
4. **A number outside its option's type panics in the caller,** where a room that's too small is a failure that can be caught. That was seen for a capacity of 0, a budget of -1 and `shrink(-1)`, each read at run time. README.md's table gives no range for the capacity.

### What's called proved
Two slips were put into a scratch copy, and all 344 claims were still proved. The committed code has neither.
- A shrink marked one group as rewritten without rewriting it. So "no group is worth rewriting" rests on the drive's own record of its rewrites.
- A new drive's counts of reads, extra reads and flushes over budget started at 7. So the claims cover what each call adds to them, and not their totals.

# Notes

## What must always hold
1. A read returns what I last wrote to that address, whatever was flushed, compacted, moved or rewritten since. An address that I never wrote reads as nothing, and never as its neighbor.
2. A read takes at most two flash reads.
3. Every segment is within my chosen error for every address that it covers.
4. No line within my error, my label's reach and its run could serve more of the next addresses than the one that's fitted.
5. After a compaction, no segment lies over another.
6. However little spare flash there is, a write is never refused for lack of it, and a shrink always ends.
7. After a flush that writes something, the map is within my budget, or else no group is worth rewriting and that flush is counted as over budget.
8. No label on flash takes more than the room that I gave, or more than the report's label bytes. A room that a full label fits makes no difference to a drive.
9. A report counts the map's bytes, the extra reads and the addresses whose buffered writes it leaves out, all truthfully.
10. Each report of a comparison covers every write of my workload, on a drive with my options and that row's error.

## Other rules
**Lines**
- A fit makes each line as long as any could be, even where that takes more bytes. Of the longest lines, it takes the one whose first guess is nearest the true page, or the later in a tie, and then the slope that's nearest to the one between the true pages of its first and last addresses.
- A lone page's entry is replaced as soon as its address is flushed again, without waiting for a compaction.

**Flash**
- TRIM isn't modeled, so an address that was written can't be deleted.
- The block with the fewest live pages is reclaimed first, and wear isn't leveled.
- A page stays live until its replacement is on flash, even where that moves more pages.
- A room under 6 bytes is refused whatever the error. If the drive would also need too much flash, the failure is the one about the room.

**Shrinking**
- A rewrite takes the newest flash page of each of a group's addresses, even one with a newer write in the buffer, and places them as a flush of just those pages would.
- A compaction that I call rewrites nothing, and a flush of an empty buffer does nothing, even if the map is over budget. A shrink that I call is never counted as a flush over budget.
- For a like workload and budget per address, a page put on flash takes at most a few times as long with 2^23 addresses as with 2^18.

**Reports and comparisons**
- The reads that reclaim a block or rewrite a group are counted in `flash_reads()`, and not in a report. A rewrite takes at most two for each page.
- A buffered address also counts as mapped if an older write of it is on flash.
- A comparison's last flush is like any other, so what it writes, moves and erases is counted, and it compacts only what `compact_after` and the budget call for.
- A comparison of no errors makes no drive, so it doesn't fail.

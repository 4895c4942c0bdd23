# Notes

## What must always hold
1. A read returns what I last wrote to that address, whatever was flushed, compacted, moved or rewritten since.
2. A read takes at most two flash reads.
3. Every segment is within my chosen error for every address that it covers.
4. An address that I never wrote reads as nothing, and never as its neighbor.
5. After a compaction, no segment lies over another.
6. A page that I write to an address of the drive is never refused for lack of room.
7. The report counts the map's bytes and the extra reads truthfully.
8. Each report of a comparison covers every write of my workload, on a drive with my options and that row's error.
9. Shrinking never changes what any address reads as, and always ends, however little spare flash there is.
10. After a flush that writes something, the map is within my budget, or else no group is worth rewriting and that flush is counted as over budget.
11. No label on flash takes more than the room that I gave, or more than the report's label bytes.
12. A drive with no limit on a label's room, or with room for a full label, gives the same reads and figures either way, about as fast.
13. No line within my error, my label's reach and its run could serve more of the next addresses than the one that's fitted.
14. A report counts every address whose buffered write it leaves out.

## Other rules
- A read of a buffered or unwritten address takes no flash read. With an error of 0, or a label that lists only its own page, no read takes two.
- The limit of two flash reads is about a caller's read only. The reads that reclaim a block or rewrite a group are counted in `flash_reads()`, and not in a report. A rewrite takes at most two for each page.
- TRIM isn't modeled, so an address that was written can't be deleted.
- A fit makes each line as long as any could be, even where that takes more bytes. Its guess for its first address may be any page of its run that's within the error. Of the longest lines, it takes the one whose first guess is nearest the true page, or the later in a tie, and then the slope that's nearest to the one between the true pages of its first and last addresses.
- If the room cuts a label short, a guess may only be off by the neighbors that it has on each side, since a larger miss could take a third read. The report still gives the error that I chose.
- A segment never crosses a flash block, a flush or a group of 256 addresses.
- A compaction doesn't flush, touch the flash or change any guess. It can make the map larger, since a segment with holes cut in it takes more bytes than a whole one. One that I call rewrites nothing, even if it takes the map over budget.
- With `compact_after: none`, hidden segments stay until I compact, or a shrink does. Showing what piles up is that setting's purpose.
- A lone page's entry is replaced as soon as its address is flushed again, without waiting for a compaction.
- The flash has the capacity plus `spare_percent`, rounded down to whole blocks, and two blocks more. The drive reclaims blocks by itself, the one with the fewest live pages first, and wear isn't leveled.
- A page stays live until its replacement is on flash, even where that moves more pages.
- The reported map size is what firmware would store for the map. It leaves out the allocator's overhead, the write buffer, the counts of live pages and the lists of groups to compact or rewrite.
- A full label takes four bytes for its own page and for each one within the error on either side, up to a block's pages in all, and two bytes more. It's used if it fits my room, or equals it.
- Otherwise a label has places for its own page and as many of its nearest neighbors as fit, the same number on each side. That goes for flushed, moved and rewritten pages alike.
- A room under 6 bytes is refused, whatever the error. If the drive would also need too much flash, the failure is the one about the room. A comparison of no errors makes no drive, so it doesn't fail.
- A buffered address is counted once however often it was written, and also counts as mapped if an older write of it is on flash.
- What a comparison's last flush writes, moves and erases is counted like any other. It compacts only what `compact_after` and the budget call for, and a read that the buffer served stays uncounted.
- A rewrite takes the newest flash page of each of a group's addresses, even one with a newer write in the buffer. It places them as a flush of just those pages would. Buffered writes stay buffered, and remain the newest.
- A group with one segment is never worth rewriting, however many bytes it takes. The 50 bytes for two segments include the group's own 32.
- Moved pages don't count as my writes, so they don't make a rewritten group worth rewriting again.
- A flush of an empty buffer does nothing, even if the map is over budget. A shrink that I call is never counted as a flush over budget.
- The peak is the largest that the map has been between my calls, or at the end of a flush just before it shrinks. A size that it only reaches partway through a flush or a shrink doesn't count.
- For a like workload and budget per address, a page put on flash takes at most a few times as long with 2^23 addresses as with 2^18.

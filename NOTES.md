# Notes

## What must always hold
1. A read returns what I last wrote to that address, whatever was flushed, compacted or moved since.
2. A read takes at most two flash reads.
3. Every segment is within my chosen error for every address that it covers.
4. An address that I never wrote reads as nothing, and never as its neighbor.
5. After a compaction, no segment lies over another.
6. A page that I write to an address of the drive is never refused for lack of room.
7. The report counts the map's bytes and the extra reads truthfully.
8. Each report of a comparison covers every write of my workload, on a drive with my options and that row's error.

## Other rules
- A read of a buffered or unwritten address takes no flash read. With an error of 0, no read takes two.
- The limit of two flash reads is about a caller's read only. The reads that reclaim a block are counted in `flash_reads()`, and not in a report.
- TRIM isn't modeled, so an address that was written can't be deleted.
- A fit makes each line as long as the error allows, even where that takes more bytes.
- A segment never crosses a flash block, a flush or a group of 256 addresses.
- A compaction doesn't flush, touch the flash or change any guess. It can make the map larger, since a segment with holes cut in it takes more bytes than a whole one.
- With `compact_after: none`, hidden segments stay until I compact. Showing what piles up is that setting's purpose.
- A lone page's entry is replaced as soon as its address is flushed again, without waiting for a compaction.
- The flash has the capacity plus `spare_percent`, rounded down to whole blocks, and two blocks more. The drive reclaims blocks by itself, the one with the fewest live pages first, and wear isn't leveled.
- A page stays live until its replacement is on flash, even where that moves more pages.
- The reported map size is what firmware would store for the map. It leaves out the allocator's overhead, the write buffer and the counts of live pages.
- The room for a label is four bytes for its own page and for each one within the error on either side, up to a block's pages in all, and two bytes more.
- What a comparison's last flush writes, moves and erases is counted like any other. It compacts only what `compact_after` calls for, and a read that the buffer served stays uncounted.

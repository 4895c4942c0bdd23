# Notes

## Open questions
- SPEC.md doesn't say what happens when the flash fills up. The drive reclaims blocks by itself, so that any address can be overwritten without end.
- SPEC.md doesn't speak of power loss or of deleting an address (TRIM), so neither is modeled.
- "At most two flash reads" is taken to be about a caller's read. The reads that reclaim a block happen during writes, and are counted apart.
- Should a fit aim for the fewest bytes? It makes each line as long as the error allows, so a larger error can give a larger map. The alternative is to keep exact lines wherever they pack smaller.
- With `compact_after: none`, should a wholly hidden segment be dropped at once? It's kept, so the map and the time for each call grow without limit. Dropping it would bound both, but `overlaps` would no longer show all that piles up.
- Should a flush count the pages that it's about to replace as stale? They stay live until their new versions reach flash, so it may move them first, which is costly with little spare. The alternative moves fewer, but erases a page before its replacement is on flash.
- Should the map's size include the allocator's overhead? It counts the bytes that a drive's firmware would have to store, so the simulation itself uses more.

## What must always hold
1. A read returns what I last wrote to that address, whatever was flushed, compacted or moved since.
2. A read takes at most two flash reads.
3. Every segment is within my chosen error for every address that it covers.
4. An address that I never wrote reads as nothing, and never as its neighbor.
5. After a compaction, no segment lies over another.
6. A page that I write to an address of the drive is never refused for lack of room.
7. The report counts the map's bytes and the extra reads truthfully.
8. Each report of a comparison covers every write of my workload, on a drive with my options and that row's error.

## Other rules
- A read of a buffered or unwritten address takes no flash read. With an error of 0, no read takes two.
- A segment never crosses a flash block, a flush or a group of 256 addresses.
- A compaction doesn't flush, touch the flash or change any guess. It can make the map larger, since a segment with holes cut in it takes more bytes than a whole one.
- A lone page's entry is replaced as soon as its address is flushed again, without waiting for a compaction.
- The flash has the capacity plus `spare_percent`, rounded down to whole blocks, and two blocks more. The block with the fewest live pages is reclaimed first, and wear isn't leveled.
- The reported map size leaves out the write buffer and the counts of live pages.
- The room for a label is four bytes for its own page and for each one within the error on either side, up to a block's pages in all, and two bytes more.
- What a comparison's last flush writes, moves and erases is counted like any other. It compacts only what `compact_after` calls for, and a read that the buffer served stays uncounted.

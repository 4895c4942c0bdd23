# Notes

## Open questions
- SPEC.md doesn't say what happens when the flash fills up. The drive reclaims blocks by itself, so that any address can be overwritten without end.
- SPEC.md doesn't speak of power loss or of deleting an address (TRIM), so neither is modeled.
- "At most two flash reads" is taken to be about a caller's read. The reads that reclaim a block happen during writes, and are counted apart.

## What must always hold
1. A read returns what I last wrote to that address, whatever was flushed, compacted or moved since.
2. A read takes at most two flash reads.
3. Every segment is within my chosen error for every address that it covers.
4. An address that I never wrote reads as nothing, and never as its neighbor.
5. After a compaction, no segment lies over another.
6. A page that I write to an address of the drive is never refused for lack of room.
7. The report counts the map's bytes and the extra reads truthfully.

## Other rules
- A read of a buffered or unwritten address takes no flash read. With an error of 0, no read takes two.
- A segment never crosses a flash block, a flush or a group of 256 addresses.
- A compaction doesn't flush, touch the flash or change any guess. It can make the map larger, since a segment with holes cut in it takes more bytes than a whole one.
- A lone page's entry is replaced as soon as its address is flushed again, without waiting for a compaction.
- The flash has the capacity plus `spare_percent`, rounded down to whole blocks, and two blocks more. The block with the fewest live pages is reclaimed first, and wear isn't leveled.
- The reported map size leaves out the write buffer, the counts of live pages and the allocator's overhead. That overhead was about 40% for scattered writes.

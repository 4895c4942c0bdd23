# Notes

## Open questions
- SPEC.md doesn't say what happens when the flash fills up. The drive reclaims blocks by itself, so that any address can be overwritten without end.
- SPEC.md doesn't speak of power loss or of deleting an address (TRIM), so neither is modeled.
- "At most two flash reads" is taken to be about a caller's read. The reads that reclaim a block happen during writes, and are counted apart.

## What must always hold
1. A read returns what I last wrote to that address, whatever was flushed, compacted or moved since.
2. A read takes at most two flash reads.
3. Every segment is within my chosen error for every address that it covers.
4. An address that I never wrote reads as nothing, and never as its neighbor.
5. After a compaction, no segment lies over another.
6. A page that I write to an address of the drive is never refused for lack of room.
7. The report counts the map's bytes and the extra reads truthfully.

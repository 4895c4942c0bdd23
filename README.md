# flashmap
A Stet package that simulates a flash drive whose address map is a set of line segments, in place of one entry for each page. It reports what that saves in RAM, and what it costs in extra reads. It can also hold the map within a RAM budget, and report what that costs in flash writes.

Buffered writes are sorted and placed on consecutive pages, and lines are fitted that predict each one's page to within an error that you choose. Newer segments lie over older ones until a compaction flattens them. When a prediction misses, the label beside the page that it hit lists that page's neighbors, so a second read finds the right one.

## Using it
Add it to your project with `stet add PATH/TO/THIS/FOLDER local/flashmap`.

```stet
import local/flashmap { Drive, Options }

fn main() {
  var drive = Drive(Options { capacity: 1024, page_size: 3, max_error: 4 })
  for address in 0..500 { drive.write(address * 2, "old") }
  drive.flush()
  drive.write(10, "new")
  drive.flush()

  for address in [10, 11, 12] {
    Console.print("{address}: {drive.read(address)?.utf8_lossy() else "never written"}")
  }

  Console.print(flashmap.format_reports([drive.report()]))
}
```
```text
10: new
11: never written
12: old
error  segments  map bytes  smaller  extra reads  label bytes  peak bytes  write amp  over budget
    4         5        169    24.2x         0.0%           38         169       1.00            0
```
"Smaller" compares the map with a table of four bytes for each of the drive's addresses, and "label bytes" is what a label uses beside each flash page. "Peak bytes" is the largest that the map has been between your calls, or at the end of a flush just before it shrinks. "Write amp" is the flash writes divided by those that were neither moved nor rewritten, and "over budget" counts the flushes that missed the budget.

| Call | What it does |
|-|-|
| `Drive(options)` | Makes an empty drive, with the options below. |
| `drive.write(address, page)` | Buffers one page, and flushes if the buffer is full. |
| `drive.read(address)` | Returns the newest page, or none if the address was never written. |
| `drive.read_into(address, edit page)` | The same, into your own buffer. |
| `drive.flush()` | Sorts the buffered writes, and puts them on flash. If there were any, it then shrinks the map to its budget. |
| `drive.compact()` | Flattens the whole map. Parts of it are also flattened as they're written, unless `compact_after` is none. |
| `drive.shrink(target)` | Shrinks the map toward a target of 0 bytes or more, and returns whether it ended within it. |
| `drive.report()` | Gives the map's size, the extra reads and the other counts in report.stet. |
| `drive.flash_reads()` | Counts every flash read so far. |
| `compare_errors(options, errors, workload)` | Runs your workload on a new drive for each error, flushes it once, and returns the reports. A `catch` at the call takes a `Problem` from making a drive or from your reads and writes, and any failure of your workload's own. |
| `format_reports(reports)` | Sets reports out as a table. |

A call fails, and changes nothing, if its address isn't on the drive or its page is the wrong size. Blocks are reclaimed as needed, so a drive never fills up.

| Option | Default | Range | What it sets |
|-|-:|-|-|
| `capacity` | Required | 1 to 2^32 - 1 | The number of addresses, each of which holds one page. |
| `max_error` | 4 | 0 to 255 | How many pages a guess may be off by. |
| `page_size` | 4,096 | 1 to 2^32 - 1 | The bytes in a page. |
| `pages_per_block` | 256 | 1 to 2^32 - 1 | The pages in a block, which is erased as a whole. |
| `spare_percent` | 20 | 0 to 65,535 | The flash beyond the capacity. |
| `buffer_pages` | 2,048 | 1 to 2^32 - 1 | The buffer is flushed when it holds this many different addresses. |
| `compact_after` | 128 | None, or 0 to 2^32 - 1 | A group of 256 addresses is compacted once this many of its pages have gone to flash since the last time. |
| `map_budget` | None | None, or 0 to 2^63 - 1 | The bytes that the map should stay within. |
| `label_room` | None | None, or 6 to 2^63 - 1 | The bytes that a label may take beside each page. With less than 6, making the drive fails. |

The flash has the capacity plus its spare, rounded down to whole blocks, and two blocks more. Making the drive fails if that's over 2^32 pages, so the capacity and the block can't reach the top of their ranges.

**Before anything is written, the simulation takes 56 bytes for each block and 66 for each group of 256 addresses.** Of those, 48 and 32 are in use at once, and the system may only supply the rest as it's used. So small blocks on a large drive take much memory. A drive of 2^26 addresses starts at 22 MiB with the default blocks, and at 3.6 GiB with one page a block, which can grow to 4.2 GiB. The pages that you write and their segments come on top of that.

## What to expect
demo/main.stet compares errors on four write patterns. Build it with `stet build demo/main.stet -o tmp/demo`. This is its table for a drive that's written in order, with a third of its addresses skipped at random:

```text
error  segments  map bytes  smaller  extra reads  label bytes  peak bytes  write amp  over budget
    0     6,713     78,844     3.3x         0.0%            6      78,844       1.00            0
    1     1,563     31,238     8.4x        53.9%           14      31,238       1.00            0
    4       491     20,936    12.5x        77.8%           38      20,936       1.00            0
   16       424     20,320    12.9x        80.7%          134      20,320       1.00            0
```

Each line serves as many of the next addresses as any line could. Its guess for its first address is the true page, unless an earlier or later page of the same run lets it serve more. Searching for that page usually adds little to a write, but added up to 20 ns to one of 30 ns on patterns that bend by about the error in every group.

Each group of 256 addresses takes 32 bytes, plus 9 to 41 for a segment, or 5 for a lone page. So writes that are too scattered to share a group within one buffer give a map that's a little larger than a plain table.

bench/main.stet writes twice a drive's capacity, and then reads at random. These are its results on one core, for 2^25 addresses (128 GiB at 4 KiB each, simulated with 8-byte pages) and an error of 4. The times include the simulated flash and the benchmark's own checks.

| Writes | Map | Smaller | A write | A read |
|-|-:|-:|-:|-:|
| In order | 5.4 MB | 25.0x | 41 ns | 241 ns |
| Extents of 32 pages at random | 22.6 MB | 5.9x | 165 ns | 463 ns |
| Single pages at random | 149.4 MB | 0.9x | 564 ns | 452 ns |

Some results can surprise you:
- **`drive.report()` leaves out buffered writes, so flush first,** as `compare_errors` does. Its `buffered_addresses` counts the different addresses that they're for, and a table's row then ends with a warning such as "(2,000 still buffered)". A drive with fewer addresses than `buffer_pages` (2,048 by default) never flushes by itself, and reports an empty map however much you write.
- **A larger error can give a larger map,** as well as extra reads. One line over two regular strides needs a bitmap of its addresses, where two exact lines need none. A group with its even addresses below 128 and its odd ones from 131 takes 50 bytes at an error of 0, and 73 at 4.
- **With `compact_after: none` and no budget, reads and writes get slower until you call `compact`,** so twice the workload takes up to four times as long. Four million writes and reads on 65,536 addresses took 73 s, against 2 s by default.
- **With very little spare flash, even writes in order move many pages.** With one spare page, each write moves almost a whole block.
- **The map's size leaves out the allocator's overhead.** That adds about 20% for writes in order and 40% for scattered ones. A map that has shrunk keeps more: one that fell from 149 MB to 5.4 MB still held 34 MB.

## Keeping to a budget
An aged drive's map doesn't recover by itself. `drive.shrink(target)` trades flash writes for RAM:
1. If the map is within the target, or equal to it, nothing changes.
2. Otherwise the whole map is compacted.
3. While it's over the target and a group of 256 addresses is worth rewriting, the one of those that takes the most bytes is rewritten, and the map is compacted again. A tie goes to the lowest addresses.

A group is worth rewriting if it has more than two segments, counting lone pages, or has two and takes more than the 50 bytes of a group with two plain lines. Either way, a write of yours to it has to have been flushed since it was last rewritten. A rewrite reads the group's pages from flash, and places them as a flush would.

With a `map_budget`, every flush that writes something ends by shrinking to it. This is the demo's table for a drive of 65,536 addresses that's filled, and then overwritten twice at random:

```text
 budget  error  segments  map bytes  smaller  extra reads  label bytes  peak bytes  write amp  over budget
   none      4    16,324    196,121     1.3x        44.3%           38     196,121       2.23            0
131,072      4    10,560    130,817     2.0x        42.9%           38     143,052       2.54            0
 65,536      4     4,088     65,273     4.0x        43.6%           38      73,417       4.16            0
 32,768      4     1,563     32,706     8.0x        25.4%           38      39,649       6.70            0
 16,384      4       481     16,344    16.0x         1.1%           38      20,269       9.27            0
  8,192      4       277     10,645    24.6x         0.0%           38      14,392      22.17           96
```

- **A budget can be missed,** as the last one is. The flush is then counted as over budget, and no write is refused. A full group takes at least 41 bytes. Such a budget costs the most writes, since every flush rewrites every group that's worth it.
- **A shrink that misses can leave the map larger than it found it,** since no step is undone. That happens when:
  - The compaction cuts holes in a line, and its group isn't worth rewriting. A full group with one page written again goes from 46 bytes to 48.
  - A rewrite is split between blocks, which a segment never crosses. That's likeliest when blocks are small, or when spare flash is so scarce that a reclaimed block has only a few pages free. The pages that are moved to make room can add segments to other groups too.
  - A group's addresses take fewer bytes as they were written than sorted together. At an error of 0, every fifth address, every seventh and one lone page take 55 bytes apart, and 208 once they're rewritten.
- **The peak can be over the budget even if no flush is,** since a flush grows the map before it shrinks it. A compaction that you call can also take the map over budget, and rewrites nothing.
- **The map's size leaves out the lists of groups to compact or rewrite.** Those take about 42 bytes for each group in this simulation.

A shrink only works on the groups that have changed, so a budget suits a large drive too. With single pages at random and a budget of one byte for each address, the benchmark took 720 ns for each page put on flash with 2^18 addresses, and 420 ns with 2^23.

## Fitting a label to your chip
A full label takes four bytes for its own page and for each one within the error on either side, up to a block's pages in all, and two bytes more. That's 134 bytes at an error of 16. If it fits your `label_room`, or equals it, nothing changes. Otherwise a label has places for as many of its nearest neighbors as fit, the same number on each side. So 64 bytes give seven on each side, and the report's label bytes is 62.

- **A short label also limits how far a guess may be off,** since a label can only correct a miss that it lists, and a read never takes a third flash read. The report still gives the error that you chose.
- **So errors that don't fit the room all give the same map,** since their labels are cut to the same size. With 64 bytes, the demo's drive that skips a third of its addresses has 20,353 map bytes at an error of 7, 16 or 255. With no limit, it has 20,320 at 16.

## What's proved
For any valid options, and any order of writes, reads, flushes, compactions and shrinks:
- **A read returns the newest page that was written to its address,** whatever was flushed, compacted, moved or rewritten since. An address that was never written reads as none.
- **A read takes at most two flash reads.** It takes the second only if the map's guess misses, which never happens with an error of 0. It takes none if the address is buffered or was never written.
- **The guess that a read starts from is within the error in your options,** and the label at that page lists the right one.
- **No label on flash takes more than your `label_room`,** or more than a report's `label_bytes`, whether its page was flushed, moved or rewritten. That figure is a full label's if there's no limit or it fits. Otherwise it's the most that fits with the same number of neighbors on each side.
- **After a flush that writes something, the map is within your budget,** or else no group is worth rewriting and that flush is counted as over budget. Nothing else adds to that count, and a flush of an empty buffer changes nothing.
- `shrink` returns true exactly when the map ends within the target, and only ends over it if no group is worth rewriting. It leaves the buffer alone, and changes nothing if the map was already within. With no budget, no other call adds to `rewritten_pages`.
- A new segment covers only the addresses that were just written, and is within the error for each of them, as it's packed in the map. Later writes and compactions can hide or drop a prediction, but never change one.
- **Given the next addresses of a group, the fit finds a line that serves as many of them as any could** within the error, the label's reach and the run. Of those lines, none has a first guess that's nearer the true page, or as near and later.
- After `compact`, no segment lies over another. It changes no guess, and leaves the buffer and the flash alone.
- A read or a write is refused only for a bad address or page size, and a refused call changes nothing. So a write always finds room.
- A drive has the flash that its options ask for, and `Drive(options)` is refused exactly when that's more than 2^32 pages or `label_room` is under 6.
- Making a drive, `write`, `read`, `read_into`, `flush`, `compact` and `shrink` always end, however little spare flash there is. They don't panic unless a count of reads, writes, erases or flushes passes 2^63. `read_into` doesn't allocate.
- Each of your reads that goes to flash adds one to a report's `reads`, and each that goes twice adds one to `extra_reads`. Nothing else changes those counts.
- A report's `max_error` is the one that you chose, and its `table_bytes` is four for each of the drive's addresses. Its `map_bytes` is the size that a budget or a target is compared with, and its `peak_map_bytes` is at least that and never falls. Its `buffered_addresses` is the number of different addresses in the buffer.
- Unless it fails, `compare_errors` makes one drive for each of your errors, in your order and with the rest of your options, and returns as many reports. It never takes a report while a write is still buffered.

The claims are in flashmap.stet, where `Drive.contents` stands for what an address holds. The one about new segments is on `AddressMap.learn`, with those on `compact` and `Group.flatten`, and the one about the longest line is on `fit` in map/line.stet. In a project that uses the package, the first `stet prove` checks some of them again, which takes about a minute.

**Where the proofs stop:**
- The rules about budgets and `shrink` go by the drive's own count of the map's bytes, and its own record of which groups it has rewritten. That those two are right is only tested.
- A shrink that misses its target can leave the map larger than it was.
- Valid options are those that their types allow. A capacity of 0, or a negative budget or target, panics in your own code, so check a number from input with `PageCount.of` or `ByteCount.of`.
- The proofs don't cover running out of memory, or how long a call takes. They take the claims of Stet's own libraries as given, such as its sort.
- A flash read is a call of the simulated flash's `read_page`, and that flash never fails or loses power.

**Only tested:**
- That a new drive's counts start at zero.
- The other figures in a report, including `overlaps`, `moved_pages`, `rewritten_pages`, the exact peak and the write amplification.
- That a group's list of segments holds no spare capacity, which the map's size would miss.
- That a shrink follows its three steps exactly: it rewrites the groups in that order, skips none and stops as soon as the map is within the target.
- That the fit is given all of a group's remaining addresses, the whole run and the whole error, that its line is stored for all that it serves, and which slope it takes. A slow model that tries every line checks those.
- That the map is small: a regular stride takes one line, and a segment's set of addresses is packed in its shortest form.
- That guesses use all of the error that a label can correct.
- That a drive with room for a full label gives the same figures as one with no limit, and the message for a room that's too small.
- That an option that's left out has its default.
- That a drive flushes at exactly `buffer_pages`, and compacts at `compact_after`.
- That each row of a comparison is the report that you'd get by running the workload yourself at that row's error and flushing once, that a workload's failure ends it, and that you can catch a failure at the call.
- `format_reports`, with its warning of buffered writes, and that `report` doesn't panic.
- The memory that an empty drive takes.

Tests also compare drives of many shapes with a plain table, on generated workloads, and drives that have a budget with ones that are shrunk by hand. No rule rests on a check at run time, since the `panic` calls that remain in the code are proved unreachable.

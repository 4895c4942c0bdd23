# flashmap
A flash drive keeps a map in RAM of where each address's data is, usually with one entry for each address. This Stet package simulates a drive that keeps a few straight lines instead, and lets their answers be slightly off. You run your own workload on it, and it reports how much RAM that saves and how many extra flash reads it costs.

## Terms
- An **address** holds one **page** of data. Flash pages are erased a **block** at a time, and the drive reclaims blocks by itself, so it never fills up.
- Writes wait in a buffer until a **flush** sorts them and puts them on consecutive pages. Those that land in one block are a **run**.
- The **map** divides the addresses into **groups** of 256. Each group takes 32 bytes, plus its segments.
- A **segment** is a line that **guesses** the pages of some addresses of one run and one group. It takes 9 to 41 bytes, or 5 if it has just one address, which makes it a **lone page**.
- The **error** is how many pages a guess may be off by, and you choose it.
- A **label** beside each page lists that page's neighbors in its run. When a guess misses, the label there leads to the right page, at the cost of an **extra read**.
- Newer segments lie over older ones, until a **compaction** cuts out what they hide.

## Comparing errors on your workload
Add the package to your project with `stet add PATH/TO/THIS/FOLDER local/flashmap`. Write your workload as a function that uses a drive, and pass it to `compare_errors`. That runs it on a new drive for each error, flushes each drive once more, and returns their reports.

```stet
import local/flashmap { Drive, Options }
import random

// Writes about two thirds of the addresses in order, and then reads them all.
fn workload(edit drive: Drive) {
  var rng = random.new(1)  // The same seed gives every drive the same writes.
  for address in 0..drive.options.capacity {
    if rng.below(3) > 0 { drive.write(address, "data") }
  }

  drive.flush()
  for address in 0..drive.options.capacity { _ = drive.read(address) }
}

fn main() {
  options = Options { capacity: 65_536, page_size: 4 }
  reports = flashmap.compare_errors(options, [0, 1, 4, 16], workload)
  Console.print(flashmap.format_reports(reports))
}
```
```text
error  segments  map bytes  smaller  extra reads  label bytes  peak bytes  write amp  over budget
    0     6,713     78,844     3.3x         0.0%            6      78,844       1.00            0
    1     1,563     31,238     8.4x        53.9%           14      31,238       1.00            0
    4       491     20,936    12.5x        77.8%           38      20,936       1.00            0
   16       424     20,320    12.9x        80.7%          134      20,320       1.00            0
```

Here an error of 4 makes the map 12.5 times smaller than a plain table, but 77.8% of the reads go to flash twice. An error of 16 saves little more, and needs much larger labels.

| Column | What it tells you |
|-|-|
| segments, map bytes | These are the map's size when the report was taken. |
| smaller | This compares the map with a table of four bytes for each of the drive's addresses. |
| extra reads | Of your reads that went to flash, this share went twice. It's "-" if none went there. |
| label bytes | This is what a label takes beside each flash page. |
| peak bytes | This is the largest that the map has been between your calls, or at the end of a flush just before it shrank. |
| write amp | This is the pages put on flash for each one that you flushed. It's above 1 when the drive moves pages to reclaim blocks, or rewrites them to shrink the map. |
| over budget | This counts the flushes that left the map over your `map_budget`. |

report.stet describes all of a report's fields. demo/main.stet compares more workloads and some budgets, and bench/main.stet times a large drive. Build one as in `stet build demo/main.stet -o tmp/demo`.

## Using a drive
`Drive(options)` makes an empty drive, if you want one outside a comparison.

| Call | What it does |
|-|-|
| `drive.write(address, page)` | It buffers one page, and flushes if the buffer is full. |
| `drive.read(address)` | It returns the newest page, or none if the address was never written. |
| `drive.read_into(address, edit page)` | It reads into your own page. If the address was never written, it leaves that alone and returns false. |
| `drive.flush()` | It puts the buffered writes on flash. |
| `drive.compact()` | It compacts the whole map. |
| `drive.shrink(target)` | It shrinks the map toward a target of 0 bytes or more, and returns whether it ended within it. |
| `drive.report()` | It returns the figures so far. |
| `drive.flash_reads()` | It counts every flash read so far. |

A bad address, a page of the wrong size or a drive that can't be made is a failure of the type `Problem`. One `catch` on `compare_errors` takes those, and any failure of your workload's own.

## Options
| Option | Default | Range | What it sets |
|-|-:|-|-|
| `capacity` | Required | 1 to 2^32 - 1 | The drive has this many addresses. |
| `max_error` | 4 | 0 to 255 | This is the error. A comparison puts each of its own in its place. |
| `page_size` | 4,096 | 1 to 2^32 - 1 | A page has this many bytes. The map doesn't depend on it, so small pages let you simulate a large drive. |
| `pages_per_block` | 256 | 1 to 2^32 - 1 | A block has this many pages. |
| `spare_percent` | 20 | 0 to 65,535 | The drive has this much flash beyond its capacity. |
| `buffer_pages` | 2,048 | 1 to 2^32 - 1 | The buffer is flushed when it holds this many different addresses. |
| `compact_after` | 128 | None, or 0 to 2^32 - 1 | A group is compacted once this many of its pages have gone to flash since the last time. |
| `map_budget` | None | None, or 0 to 2^63 - 1 | Each flush that writes something ends by shrinking the map to this many bytes. |
| `label_room` | None | None, or 6 to 2^63 - 1 | A label may take this many bytes. With less than 6, making the drive fails. |

The flash has the capacity plus its spare, rounded down to whole blocks, and two blocks more. Making the drive fails if that's over 2^32 pages. Except for `label_room`, a number that's out of its range, such as a capacity of 0 or a negative budget or target, panics in your own code. So check a number from input with `PageCount.of` or `ByteCount.of`.

### The memory that a drive takes
Before anything is written, the simulation takes 56 bytes for each block and 66 for each group. The pages that you write and their segments come on top of that. **Small blocks on a large drive take much memory:** 2^26 addresses take 33 MiB with the default blocks, and 4.2 GiB with one page a block, though the system may only supply some of that as it's used.

A report's map bytes are only what firmware would store for the map. They leave out the allocator's overhead, the write buffer, the counts of live pages and the lists of groups to compact or rewrite.

### Keeping to a budget
A map that scattered writes have enlarged doesn't recover by itself. A shrink trades flash writes for RAM, whether you call it or a `map_budget` does:
1. If the map is within the target, or equal to it, nothing changes.
2. Otherwise the whole map is compacted.
3. While it's over the target, the largest group that's worth rewriting has its pages written again side by side, and the map is compacted again. A tie goes to the lowest addresses.

A group is **worth rewriting** if it has more than two segments, or has two and takes more than 50 bytes in all. Either way, a write of yours to it has to have been flushed since it was last rewritten, and a moved page doesn't count as one.

### Fitting a label to your chip
A full label takes four bytes for its own page and for each one within the error on either side, up to a block's pages in all, and two bytes more. If that fits your `label_room`, the room changes nothing. Otherwise a label lists as many of its nearest neighbors as fit, the same number on each side, and a guess may only be off by that number. So all errors that don't fit the room give the same map, though each report still gives the error that you chose.

## Warnings
- **A report leaves out buffered writes, so flush first.** Otherwise its row ends with a note such as "(2,000 still buffered)". A drive with fewer addresses than `buffer_pages` never flushes by itself.
- **A larger error can give a larger map,** since one line over two regular strides needs a bitmap of its addresses, where two exact lines need none.
- **Very scattered writes can give a map that's larger than a plain table,** since most of their segments are lone pages.
- **With `compact_after: none` and no budget, reads and writes keep getting slower** until you compact or shrink the map. Twice the workload can take four times as long.
- **With very little spare flash, even writes in order move many pages.** With one spare page, each write moves almost a whole block.
- **A budget can be missed,** since a full group takes at least 41 bytes. No write is refused, but such a budget costs the most flash writes, as every flush rewrites every group that's worth it.
- **A compaction, or a shrink that misses its target, can leave the map larger.** A segment with holes cut in it takes more bytes than a whole one. A rewrite can be split between blocks, most often when they're small or spare flash is scarce, and the pages that it moves can add segments to other groups. A group's addresses can also need more lines sorted together than they did apart.
- **The peak can be over the budget even if no flush is,** since a flush grows the map before it shrinks it.

## What's proved
These are the main promises. They hold for any valid options, and any order of writes, reads, flushes, compactions and shrinks.
- **A read returns the newest page that was written to its address.** An address that was never written reads as none.
- **A read takes at most two flash reads.** It takes the second only if the guess misses, and none if the address is buffered or was never written.
- **Every guess is within your error,** and the label at that page lists the right one. A new segment covers only addresses that were just written. Later writes and compactions can hide or drop its guesses, but never change them.
- **A read or a write is refused only for a bad address or page size,** and a refused call changes nothing.
- **After a flush that writes something, the map is within your budget,** or else no group is worth rewriting and that flush is counted as over budget.
- **No label takes more than your `label_room`,** or more than a report's label bytes, which follow the rule above.

These are proved too:
- `shrink` returns true exactly when the map ends within the target, and only ends over it if no group is worth rewriting. It leaves the buffer alone, and changes nothing if the map was already within.
- After `compact`, no segment lies over another. It changes no guess, and leaves the buffer and the flash alone.
- Given a group's next addresses, the search for a line finds one that serves as many of them as any could, within the error, what a label lists and the run.
- A drive has the flash that its options ask for, and making it fails exactly when that's over 2^32 pages or `label_room` is under 6.
- Making a drive, `write`, `read`, `read_into`, `flush`, `compact` and `shrink` always end. They don't panic unless one of the drive's counts passes 2^63, and `read_into` doesn't allocate.
- Each of your reads that goes to flash adds one to a report's `reads`, each that goes twice adds one to `extra_reads`, and nothing else changes them. A report's map bytes are the size that a budget is compared with, its peak is at least that and never falls, and its count of buffered addresses is exact.
- Unless it fails, `compare_errors` makes one drive for each of your errors, in your order and with the rest of your options. It returns as many reports, and takes none while a write is still buffered.

Most of the claims are in flashmap.stet, and those about segments and lines are on `AddressMap.learn` and `fit`, in map/. The proofs don't cover running out of memory or how long a call takes. They take the claims of Stet's own libraries as given, and the simulated flash never fails or loses power.

## What's only tested
- The promises about budgets and `shrink` go by the drive's own count of each group's bytes, and its own record of which groups were written and rewritten. That those are right is only tested, and so is that a shrink follows its three steps exactly.
- That the map is small is only tested. That includes giving the search for a line all of a group's next addresses and the whole error, the slope that it takes, and packing a segment in its shortest form.
- A report's other figures are only tested, including the exact peak and the write amp. So are that its counts start at zero, that `report` doesn't panic, and the table.
- The options' defaults, the moments when a drive flushes and compacts by itself, the memory that an empty drive takes, and that a room for a full label changes nothing are only tested.
- That each row of a comparison is what you'd get by running the workload yourself is only tested, and so is how a failure ends a comparison.

The tests also run generated workloads on drives of many shapes, and compare them with a plain table. To check everything, run `stet prove --thorough` and `stet test --thorough --scripts`.

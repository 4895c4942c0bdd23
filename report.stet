// What a choice of error or budget saves in RAM, and what it costs in flash reads and writes.

import unicode

pub data Report {
  // The one in the options, even if a short label keeps the guesses closer than that.
  max_error: u8,
  // The map's segments and the index of its groups, without the allocator's own overhead.
  map_bytes: Int,
  // The largest that the map has been between calls, or at the end of a flush before it shrank.
  peak_map_bytes: Int,
  // What a plain table would take, at four bytes for each of the drive's addresses.
  table_bytes: Int,
  // What a label uses beside each flash page, which may be less than the room that it was given.
  label_bytes: Int,
  // Addresses that have reached flash.
  mapped_addresses: Int,
  // Addresses whose newest write is still in the buffer. The other figures leave those writes out.
  buffered_addresses: Int,
  segments: Int,
  // Counts an address once for each segment that covers it from beneath a newer one.
  overlaps: Int,
  // Reads that went to flash, so not those of buffered or unwritten addresses.
  reads: Int,
  // How many of those took a second flash read.
  extra_reads: Int,
  // Pages programmed, including the moved and rewritten ones.
  flash_writes: Int,
  // Live pages that were moved so that their blocks could be erased.
  moved_pages: Int,
  // Pages that were written again to shrink the map. It leaves out any that were moved meanwhile.
  rewritten_pages: Int,
  erases: Int,
  // Flushes that left the map over its budget, even after shrinking it.
  flushes_over_budget: Int,
}

// How many times smaller the map is than a plain table. It's below 1 if the map is larger.
pub fn Report.shrink_factor(self) -> F64 { F64(@table_bytes) / F64(@map_bytes) }

// The share of reads that took a second flash read, from 0 to 1. It's none before any read.
pub fn Report.extra_read_rate(self) -> F64? {
  if @reads == 0 { none } else { F64(@extra_reads) / F64(@reads) }
}

// The pages programmed for each one that was flushed. It's none before any flash write.
pub fn Report.write_amplification(self) -> F64? {
  flushed_pages = @flash_writes - @moved_pages - @rewritten_pages
  if flushed_pages == 0 { none } else { F64(@flash_writes) / F64(flushed_pages) }
}

pub fn format_table(reports: [Report]) -> Text {
  headings: List<Text> = [
    "error", "segments", "map bytes", "smaller", "extra reads", "label bytes", "peak bytes",
    "write amp", "over budget",
  ]
  unicode.format_table(
    [headings] + reports.map(cells),
    List.filled(headings.size, unicode.Align.right),
  )
}

fn cells(report: Report) -> List<Text> {
  var row: List<Text> = [
    "{report.max_error}",
    report.segments.with_commas(),
    report.map_bytes.with_commas(),
    "{report.shrink_factor().to_fixed(1)}x",
    report.extra_read_rate().map(rate => "{(rate * 100.0).to_fixed(1)}%") else "-",
    report.label_bytes.with_commas(),
    report.peak_map_bytes.with_commas(),
    report.write_amplification().map(ratio => ratio.to_fixed(2)) else "-",
    report.flushes_over_budget.with_commas(),
  ]

  // This cell has no heading, so it's aligned left.
  if report.buffered_addresses != 0 {
    row.push("({report.buffered_addresses.with_commas()} still buffered)")
  }

  row
}

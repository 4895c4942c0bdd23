// A report's figures, and the table that sets reports out.

import flashmap { Drive, Options, PageCount, Report, format_reports }
import ./helpers { expect_pages, write_and_flush }

// Figures

test "a report counts what a sequential fill and two overwrites did" {
  var drive = Drive(Options { capacity: 1024, page_size: 1, spare_percent: 0, buffer_pages: 512 })
  for n in 0..3 * 1024 { drive.write(n % 1024, "x") }
  for address in 0..1024 { _ = drive.read(address) }

  expect drive.report() == Report {
    max_error: 4,
    map_bytes: 4 * (32 + 9),
    peak_map_bytes: 4 * (32 + 9),
    table_bytes: 4096,
    label_bytes: 38,
    mapped_addresses: 1024,
    buffered_addresses: 0,
    segments: 4,
    overlaps: 0,
    reads: 1024,
    extra_reads: 0,
    flash_writes: 3 * 1024,
    moved_pages: 0,
    rewritten_pages: 0,
    erases: 12 - 5,  // Twelve blocks were filled, and the first five were unused.
    flushes_over_budget: 0,
  }
}

test "the plain table takes four bytes for each address, even in part of a group" {
  (capacity, table_bytes) = each<(PageCount, Int)>((1, 4), (257, 1028), (2000, 8000))
  expect Drive(Options { capacity, page_size: 1 }).report().table_bytes == table_bytes
}

test "a report counts the overlaps and the moved pages" {
  options = Options { capacity: 7, page_size: 1, pages_per_block: 8, spare_percent: 0 }
  var drive = Drive(options)
  write_and_flush(edit drive, [0, 1, 2, 3])
  write_and_flush(edit drive, [1, 2])
  write_and_flush(edit drive, [2, 4])
  expect drive.report() is Report { overlaps: 3, moved_pages: 0, flash_writes: 8, erases: 0, .. }

  // The only block outside the reserve is full, so its five live pages have to move.
  write_and_flush(edit drive, [6])
  expect drive.report() is Report { overlaps: 8, moved_pages: 5, flash_writes: 14, erases: 1, .. }
}

// Tables

test "reports are set out as a table" {
  unread = Drive(Options { capacity: 25_600 }).report()
  busy = Report {
    ..unread,
    segments: 1200,
    map_bytes: 20_000,
    peak_map_bytes: 21_000,
    reads: 8,
    extra_reads: 3,
    flash_writes: 10,
    moved_pages: 5,
    rewritten_pages: 2,
    flushes_over_budget: 1500,
  }

  expect format_reports([unread, busy]).lines() == [
    "error  segments  map bytes  smaller  extra reads  label bytes  peak bytes  write amp  over budget",
    "    4         0      3,200    32.0x            -           38       3,200          -            0",
    "    4     1,200     20,000     5.1x        37.5%           38      21,000       3.33        1,500",
  ]
}

test "a table's row says how many addresses are still buffered" {
  var drive = Drive(Options { capacity: 2000, page_size: 1 })
  for n in 0..20_000 { drive.write(n % 2000, [u8(n % 251)]) }
  unflushed = drive.report()
  drive.flush()

  expect format_reports([unflushed, drive.report()]).lines() == [
    "error  segments  map bytes  smaller  extra reads  label bytes  peak bytes  write amp  over budget",
    "    4         0        256    31.3x            -           38         256          -            0  (2,000 still buffered)",
    "    4         8        328    24.4x            -           38         328       1.00            0",
  ]

  expect unflushed.buffered_addresses == 2000 and drive.report().buffered_addresses == 0
  for page in [u8(1), 2] { drive.write(5, [page]) }
  expect drive.report().buffered_addresses == 1
  expect_pages(edit drive, address => if address == 5 { 2 } else { u8((18_000 + address) % 251) })
}

test "warnings of different widths each follow their row by two spaces" {
  empty = Drive(Options { capacity: 1 }).report()
  reports = [1, 1_000_000].map(count => Report { ..empty, buffered_addresses: count })
  rows = format_reports(reports).lines()
  expect rows[0].ends_with("over budget") and rows[1].ends_with("0  (1 still buffered)")
  expect rows[2].ends_with("0  (1,000,000 still buffered)")
}

// Shrinking the map, by a call of `shrink` or to keep within a budget.

import flashmap { ByteCount, Drive, Options, Report, compare_errors, format_reports, guess_for }
import ./helpers {
  addresses_below, expect_pages, expect_shrunk_to_203, own_page, patched_drive, patched_page,
  write_amp, write_and_flush, write_own_pages,
}

// The steps of a shrink

test "a shrink rewrites nothing if its compaction is enough" {
  var drive = Drive(Options { capacity: 256, page_size: 1 })
  for _ in 0..3 { write_and_flush(edit drive, [0, 1, 2, 3]) }
  for address in [10, 20] { write_and_flush(edit drive, [address]) }
  expect drive.report() is Report { map_bytes: 69, segments: 5, overlaps: 8, .. }

  expect drive.shrink(51)
  expect drive.report()
    is Report { map_bytes: 51, peak_map_bytes: 69, segments: 3, overlaps: 0, .. }
  expect drive.report() is Report { rewritten_pages: 0, flash_writes: 14, .. }
  expect drive.flash_reads() == 0
}

test "a shrink rewrites the largest groups first, and only as many as it needs" {
  var drive = patched_drive()
  before = drive.report()
  expect before is Report { map_bytes: 204, segments: 12, overlaps: 8, flash_writes: 1008, .. }
  expect drive.shrink(each(204, Int.max_value()))
  expect drive.report() == before and drive.flash_reads() == 0

  expect drive.shrink(203)
  expect_shrunk_to_203(drive.report())
  expect drive.flash_reads() == 512
  expect [0, 256, 512, 768].map(first => guess_for(drive, first)) == [0, 1008, 1264, 768]

  expect not drive.shrink(0)
  expect drive.report() is Report { map_bytes: 198, segments: 8, rewritten_pages: 744, .. }
  expect drive.report() is Report { peak_map_bytes: 204, flushes_over_budget: 0, .. }
  expect_pages(edit drive, address => patched_page(address))
}

test "a shrink leaves a buffered write in the buffer, as the newest" {
  var drive = patched_drive()
  drive.write(266, [254])
  expect drive.shrink(203)
  expect drive.read(266) == [254] and drive.flash_reads() == 512
  expect_shrunk_to_203(drive.report())

  drive.flush()
  expect drive.report() is Report { map_bytes: 208, peak_map_bytes: 208, flash_writes: 1521, .. }
  expect_pages(edit drive, address => if address == 266 { 254 } else { patched_page(address) })
}

test "a rewrite doesn't fill in a group's unwritten addresses" {
  var drive = Drive(Options { capacity: 256, page_size: 1, spare_percent: 200 })
  expect drive.report().peak_map_bytes == 32 and drive.report().write_amplification() is none
  for address in [0, 2, 4] { write_and_flush(edit drive, [address]) }
  expect drive.report().map_bytes == 47

  expect drive.shrink(41)
  report = drive.report()
  expect report
    is Report { map_bytes: 41, segments: 1, mapped_addresses: 3, rewritten_pages: 3, .. }
  expect report.peak_map_bytes == 47 and report.write_amplification() == 2.0
  expect_pages(edit drive, address => if address is 0 | 2 | 4 { 'x' } else { none })
}

test "a rewrite's second reads aren't a report's extra reads" {
  var drive = Drive(Options { capacity: 256, page_size: 1 })
  write_and_flush(edit drive, [0, 1, 2, 8, 9, 10])
  for address in [20, 30] { write_and_flush(edit drive, [address]) }

  expect not drive.shrink(0)
  expect 8 < drive.flash_reads() <= 16
  expect drive.report() is Report { rewritten_pages: 8, reads: 0, extra_reads: 0, .. }
}

// Which groups are worth rewriting

test "a group of one segment isn't worth rewriting, however large it is" {
  var drive = Drive(Options { capacity: 256, page_size: 1, map_budget: 0 })
  write_and_flush(edit drive, addresses_below(256).filter(address => address % 3 != 0))
  expect drive.report() is Report { segments: 1, map_bytes: 73, flash_writes: 170, .. }
  expect drive.report() is Report { rewritten_pages: 0, flushes_over_budget: 1, .. }
}

test "a group of two segments is worth rewriting at 51 bytes, and not at 50" {
  (third, bytes_before, expected) = each((3, 51, (44, 1, 5)), (2, 50, (50, 2, 0)))
  var drive = Drive(Options { capacity: 256, page_size: 1, spare_percent: 200 })
  write_and_flush(edit drive, [0, 1, third])
  write_and_flush(edit drive, [100, 101])
  expect drive.report().map_bytes == bytes_before and drive.report().segments == 2

  expect not drive.shrink(0)
  after = drive.report()
  expect (after.map_bytes, after.segments, after.rewritten_pages) == expected
  expect_pages(edit drive, address => if [0, 1, third, 100, 101].has(address) { 'x' } else { none })
}

// A full drive on which every eighth address is then written again.
fn striped_drive(map_budget: ByteCount? = none) -> Drive {
  var drive = Drive(Options { capacity: 65_536, page_size: 1, map_budget })
  write_own_pages(edit drive, addresses_below(65_536))
  for address in 0..65_536 by 8 { drive.write(address, [255]) }
  drive.flush()
  drive
}

fn expect_stripes_mended(edit drive: Drive) {
  report = drive.report()
  expect report is Report { map_bytes: 11_972, segments: 292, rewritten_pages: 56_320, .. }
  expect report is Report { moved_pages: 0, flash_writes: 130_048, flushes_over_budget: 0, .. }
  expect_pages(edit drive, address => if address % 8 == 0 { 255 } else { own_page(address) })
}

test "a shrink rewrites the groups of two segments that its compaction enlarged" {
  var drive = striped_drive()
  expect drive.report().map_bytes == 12_800
  expect drive.shrink(12_000)
  expect_stripes_mended(edit drive)
  expect drive.report().peak_map_bytes == 12_800
}

test "a budget rewrites the groups of two segments that its compaction enlarged" {
  var drive = striped_drive(map_budget: 12_000)
  expect_stripes_mended(edit drive)
  expect drive.report().peak_map_bytes == 12_548
}

test "a group isn't rewritten again until a write to it is flushed" {
  options = Options {
    capacity: 12,
    page_size: 1,
    pages_per_block: 4,
    spare_percent: 400,
    buffer_pages: 12,
    map_budget: 40,
  }

  var drive = Drive(options)
  for address in 0..12 { drive.write(address, [u8(address)]) }
  first = drive.report()
  expect first is Report { map_bytes: 59, segments: 3, rewritten_pages: 12, flash_writes: 24, .. }
  expect first.flushes_over_budget == 1

  drive.flush()
  expect not drive.shrink(40)
  expect drive.report() == first

  write_and_flush(edit drive, [0])
  second = drive.report()
  expect second is Report { map_bytes: 64, segments: 4, rewritten_pages: 24, flash_writes: 37, .. }
  expect second.flushes_over_budget == 2 and write_amp(second) == "2.85"
  expect_pages(edit drive, address => if address == 0 { 'x' } else { u8(address) })
}

test "moving a group's pages doesn't make it worth rewriting again" {
  options = Options {
    capacity: 257,
    page_size: 1,
    pages_per_block: 7,
    spare_percent: 0,
    map_budget: 0,
  }

  var drive = Drive(options)
  write_and_flush(edit drive, addresses_below(257))
  before = drive.report()
  expect before.rewritten_pages == 256

  // The second group has one page, so when a write moves more, the others are the first group's.
  for _ in 0..50 { write_and_flush(edit drive, [256]) }
  expect drive.report().moved_pages > before.moved_pages + 50
  expect drive.report().rewritten_pages == 256
}

// A shrink that enlarges the map

test "a shrink that leaves the map larger raises the peak" {
  var drive = Drive(Options { capacity: 256, page_size: 1, spare_percent: each(20, 200) })
  write_and_flush(edit drive, addresses_below(256))
  write_and_flush(edit drive, [10])
  expect drive.report().peak_map_bytes == 46

  // Cutting a hole takes two bytes, and two segments in 48 bytes aren't worth rewriting.
  expect not drive.shrink(45)
  expect drive.report() is Report { map_bytes: 48, peak_map_bytes: 48, rewritten_pages: 0, .. }
  expect_pages(edit drive, _ => 'x')
}

test "a rewrite can enlarge a group whose pages fit fewer lines apart than together" {
  var drive = Drive(Options { capacity: 256, page_size: 1, max_error: 0 })
  for stride in [5, 7] {
    write_and_flush(edit drive, List.filled_by(255 / stride + 1, i => i * stride))
  }

  write_and_flush(edit drive, [1])
  expect drive.report().map_bytes == 55

  expect not drive.shrink(54)
  expect drive.report() is Report { map_bytes: 208, rewritten_pages: 82, moved_pages: 0, .. }
}

test "a rewrite can enlarge a group that it splits between blocks" {
  var drive = Drive(Options { capacity: 256, page_size: 1, pages_per_block: 4 })
  for first in [0, 4, 8] {
    write_and_flush(edit drive, List.filled_by(4, i => first + i))
  }

  write_and_flush(edit drive, [255])
  expect drive.report().map_bytes == 64

  expect not drive.shrink(63)
  expect drive.report() is Report { map_bytes: 68, rewritten_pages: 13, moved_pages: 0, .. }
}

// Budgets

test "a flush that takes the map over budget shrinks it" {
  var drive = patched_drive(map_budget: 203)
  expect_shrunk_to_203(drive.report())
  expect format_reports([drive.report()]).words().list().last_items(3) == ["204", "1.51", "0"]
  expect_pages(edit drive, address => patched_page(address))
}

test "neither a compaction nor an empty flush shrinks a map that's over budget" {
  var drive = patched_drive(map_budget: 204)
  expect drive.report() == patched_drive().report()
  drive.compact()
  drive.flush()
  expect drive.report() is Report { map_bytes: 220, peak_map_bytes: 220, .. }
  expect drive.report() is Report { rewritten_pages: 0, flushes_over_budget: 0, .. }
  expect_pages(edit drive, address => patched_page(address))
}

expect patched_drive(map_budget: Int.max_value()).report() == patched_drive().report()

test "a budget that can't be met refuses no write, even with no spare flash or short labels" {
  (label_room, label_bytes) = each<(Int?, Int)>((none, 34), (32, 30))
  options = Options {
    capacity: 7,
    page_size: 1,
    pages_per_block: 8,
    spare_percent: 0,
    buffer_pages: 1,
    map_budget: 0,
    label_room,
  }

  var drive = Drive(options)
  for n in 0..700 { drive.write(n % 7, [u8(n % 256)]) }

  report = drive.report()
  expect report is Report { mapped_addresses: 7, flushes_over_budget: 700, rewritten_pages: 21, .. }
  expect report is Report { moved_pages: 4927, flash_writes: 5648, erases: 705, .. }
  expect report.label_bytes == label_bytes
  expect_pages(edit drive, address => u8((693 + address) % 256))
}

// Compares errors 0 and 4 on a drive that's filled, and then overwritten twice at random.
fn aged_reports(map_budget: ByteCount?) -> List<Report> {
  compare_errors(Options { capacity: 65_536, page_size: 1, map_budget }, [0, 4], (edit drive) => {
    write_own_pages(edit drive, addresses_below(65_536))
    var newest = List.filled_by(65_536, own_page), x = 1
    for n in 0..131_072 {
      x = 48_271 * x % 2_147_483_647
      newest[x % 65_536] = u8(n % 256)
      drive.write(x % 65_536, [u8(n % 256)])
    }

    expect_pages(edit drive, address => newest[address])
  })
}

test "an aged drive with no budget has a map about as large as a plain table" {
  reports = aged_reports(none)
  expect reports.map(row => row.map_bytes) == [288_180, 193_200]
  expect reports.map(row => row.peak_map_bytes) == [290_808, 193_920]
  expect reports.all(row => write_amp(row) == "2.22")
}

test "a budget holds an aged drive's map, at a cost in flash writes" {
  reports = aged_reports(65_536)
  expect reports.map(row => row.map_bytes) == [65_322, 65_516]
  expect reports.map(row => row.peak_map_bytes) == [79_477, 73_474]
  expect reports.map(row => row.rewritten_pages) == [385_024, 141_312]
  expect write_amp(reports[0]) == "6.91" and write_amp(reports[1]) == "4.12"
  expect reports.all(row => row.flushes_over_budget == 0)
}

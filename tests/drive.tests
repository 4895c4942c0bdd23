// Making a drive, and writing, reading, flushing and compacting it.

import bytes
import flashmap { Drive, Options, PageCount, Problem, Report }
import ./helpers { write_and_flush }

// Reads and writes

test "a read sees the newest write, in the buffer or on flash" {
  var drive = Drive(Options { capacity: 100, page_size: 3 })
  drive.write(5, "one")
  drive.write(5, "two")
  expect drive.read(5)?.utf8_lossy() == "two" and drive.flash_reads() == 0
  drive.flush()
  expect drive.read(5)?.utf8_lossy() == "two" and drive.flash_reads() == 1
  drive.write(5, "six")
  expect drive.read(5)?.utf8_lossy() == "six"
  expect drive.read(4) is none and drive.read(6) is none
}

test "a read into the caller's page leaves it alone if the address was never written" {
  var drive = Drive(Options { capacity: 100, page_size: 1 }), page = [u8(9)]
  drive.write(5, [1])
  drive.flush()
  drive.write(5, [2])
  expect not drive.read_into(6, edit page) and page == [9]
  expect drive.read_into(5, edit page) and page == [2]
  expect drive.flash_reads() == 0
  expect drive.report() is Report { mapped_addresses: 1, buffered_addresses: 1, reads: 0, .. }
}

test "a copy of a drive is shrunk and written without changing the first" {
  var first = Drive(Options { capacity: 256, page_size: 1 })
  for address in [0, 2, 4] { write_and_flush(edit first, [address]) }
  var second = copy first
  expect second.shrink(41)
  second.write(0, "y")

  expect second.report() is Report { map_bytes: 41, rewritten_pages: 3, buffered_addresses: 1, .. }
  expect first.report() is Report { map_bytes: 47, rewritten_pages: 0, buffered_addresses: 0, .. }
  expect second.read(0) == ['y'] and first.read(0) == ['x']
}

test "a bad address or page size is refused" {
  var drive = Drive(Options { capacity: 100, page_size: 3 }), short = [u8(0); 2]
  address = each(-1, 100, 1 << 32, Int.max_value(), Int.min_value())
  expect drive.write(address, "one") fails :out_of_range(_)
  expect drive.read(address) fails :out_of_range(_)
  expect drive.write(99, "four") fails :wrong_page_size(4)
  expect drive.read_into(99, edit short) fails :wrong_page_size(2)
  expect drive.read(0) is none and drive.read(99) is none
}

test "a write with a bad address and a bad size is refused for its address" {
  var drive = Drive(Options { capacity: 100, page_size: 1 })
  expect drive.write(100, "xy") fails :out_of_range(100)
  expect "{Problem.out_of_range(100)}" == "the drive has no address 100"
}

expect "{Problem.out_of_range(-1)}" == "the drive has no address -1"
expect "{Problem.wrong_page_size(5)}" == "5 bytes isn't the drive's page size"

// Options

test "an option that's left out has its stated default" {
  expect Options { capacity: 4096 } == Options {
    capacity: 4096,
    max_error: 4,
    page_size: 4096,
    pages_per_block: 256,
    spare_percent: 20,
    buffer_pages: 2048,
    compact_after: 128,
    map_budget: none,
    label_room: none,
  }
}

test "a drive with the default options flushes, erases and compacts by them" {
  var drive = Drive(Options { capacity: 4096 })
  page = List.filled(4096, u8(7))
  for address in 0..2047 { drive.write(address, page) }
  expect drive.report().flash_writes == 0
  drive.write(2047, page)
  expect drive.report().flash_writes == 2048

  for n in 2048..2 * 4096 { drive.write(n % 4096, page) }
  expect drive.report() is Report { flash_writes: 8192, erases: 12, segments: 16, overlaps: 0, .. }
}

test "a drive flushes when its buffer holds the number of addresses in its options" {
  var drive = Drive(Options { capacity: 100, page_size: 1, buffer_pages: 3 })
  for address in [7, 8, 7, 8] { drive.write(address, "x") }
  expect drive.report().flash_writes == 0
  drive.write(9, "x")
  expect drive.report().flash_writes == 3
}

test "a drive whose pages can't all be numbered is refused" {
  expect Drive(Options { capacity: (1 << 32) - 1 }) fails :too_much_flash(_)
  expect Drive(Options { capacity: 1, pages_per_block: (1 << 31) + 1 }) fails :too_much_flash(_)
}

test "a drive can have all 2^32 flash pages, and not a block more" {
  largest = Options {
    capacity: 3_221_225_471,
    page_size: 1,
    pages_per_block: 1 << 30,
    spare_percent: 0,
  }

  expect Drive(largest) succeeds

  refusal = Problem.too_much_flash(5_368_709_120)
  expect Drive(Options { ..largest, capacity: 3_221_225_472 }) fails refusal
  expect "{refusal}" == "the drive needs 5368709120 flash pages, and the limit is 2^32"
}

expect "{Problem.too_much_flash(1 << 33)}"
  == "the drive needs 8589934592 flash pages, and the limit is 2^32"

// Compaction

test "a drive compacts a group after the number of pages in its options" {
  (compact_after, expected) = each<(u32?, List<Int>)>(
    (0, [0, 0, 0, 0, 0, 0]),
    (5, [0, 2, 0, 2, 4, 0]),
    (6, [0, 2, 0, 2, 4, 0]),
    (7, [0, 2, 4, 0, 2, 4]),
    (none, [0, 2, 4, 6, 8, 10]),
  )

  var drive = Drive(Options { capacity: 100, page_size: 1, compact_after })
  for overlaps in expected {
    write_and_flush(edit drive, [0, 1])
    expect drive.report().overlaps == overlaps
  }
}

test "a lone page is replaced without waiting for a compaction" {
  var drive = Drive(Options { capacity: 256, page_size: 1, compact_after: none })
  for _ in 0..3 { write_and_flush(edit drive, [5]) }
  expect drive.report() is Report { segments: 1, map_bytes: 37, overlaps: 0, .. }
  write_and_flush(edit drive, [5, 6])
  expect drive.report() is Report { segments: 1, map_bytes: 41, overlaps: 0, .. }
}

test "a compaction leaves the buffer and the flash alone" {
  var drive = Drive(Options { capacity: 100, page_size: 1 })
  write_and_flush(edit drive, [0, 1])
  write_and_flush(edit drive, [0, 1])
  drive.write(5, "y")
  before = drive.report()
  drive.compact()

  expect drive.report() == Report { ..before, segments: 1, overlaps: 0, map_bytes: 32 + 9 }
  expect drive.read(5)?.utf8_lossy() == "y" and drive.flash_reads() == 0
}

// Memory

test "a block that's far larger than memory only takes what's written to it" {
  var drive = Drive(Options { capacity: 1, pages_per_block: 1 << 31 })
  page = List.filled(4096, u8(7))
  drive.write(0, page)
  drive.flush()
  expect drive.read(0) == page
}

fn empty_drive_memory(capacity: PageCount, pages_per_block: PageCount) -> Int {
  drive = Drive(Options { capacity, pages_per_block, spare_percent: 0 })
  bytes.memory_size(drive) else panic("a drive can be measured")
}

// The counts are large, so that the rounding of each list's allocation is lost in the division.
test "an empty drive takes the memory that the README gives for each block and each group" {
  count = 1 << 16
  more_blocks = empty_drive_memory(count + 1, 1) - empty_drive_memory(count + 1, count + 1)
  more_groups = empty_drive_memory(256 * count + 1, 256 * count + 1) - empty_drive_memory(1, 1)
  expect more_blocks / count == 56 and more_groups / count == 66
}

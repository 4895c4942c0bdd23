// The lines that guess where a page is, and the labels that correct them.

import flashmap { Drive, Options, PageCount, Problem, Report, compare_errors, guess_for }
import ./helpers {
  addresses_below, expect_pages, expect_shrunk_to_203, own_page, patched_drive, patched_page,
  write_and_flush, write_own_pages,
}

// How far a guess is off

// Writes a sparse stretch and then a dense one, which no line fits. The drive has to be new, so
// that address i goes on page i.
fn worst_miss_on_a_bend(edit drive: Drive) -> Int {
  addresses = List.filled_by(128, i => if i < 32 { i * 5 } else { 128 + i })
  write_and_flush(edit drive, addresses)

  var worst_miss = 0
  for page, address in addresses {
    guess = guess_for(drive, address) else panic("it was flushed")
    worst_miss = max(worst_miss, (guess - page).abs())
  }

  worst_miss
}

test "a drive's guesses use all of the error in its options, and no more" {
  max_error: u8 = each(0, 1, 2, 4, 16, 32)
  var drive = Drive(Options { capacity: 256, page_size: 1, max_error })
  expect worst_miss_on_a_bend(edit drive) == max_error
  expect drive.report().label_bytes == 8 * Int(max_error) + 6
}

test "a guess is off by as much as a short label can correct, and no more" {
  (label_room, reach) = each<(Int, Int)>((6, 0), (14, 1), (64, 7), (133, 15))
  var drive = Drive(Options { capacity: 256, page_size: 1, max_error: 16, label_room })
  expect worst_miss_on_a_bend(edit drive) == reach
}

// Where a line starts

// Writes the addresses in order and flushes, and then reads every address once.
fn report_after_reading(options: Options, written: [Int]) -> Report {
  var drive = Drive(options)
  write_own_pages(edit drive, written)
  drive.flush()
  is_written = Set.of(written)
  expect_pages(edit drive, address => if is_written.has(address) {
    own_page(address)
  } else {
    none
  })

  drive.report()
}

test "one line serves a whole group if any first guess within the error lets it" {
  (max_error, label_room, segments, map_bytes) = each<(u8, Int?, Int, Int)>(
    (2, none, 256, 18_176),
    (16, 22, 256, 18_176),
    (1, none, 4096, 45_056),
  )

  report = report_after_reading(
    Options { capacity: 65_536, page_size: 1, max_error, label_room },
    addresses_below(65_536).filter(address => address % 16 < 8),
  )

  expect report.segments == segments and report.map_bytes == map_bytes
}

test "a line's first guess can be a later page" {
  options = Options { capacity: 256, page_size: 1, max_error: 1 }
  expect report_after_reading(options, [0, 1, 2, 3, 20])
    is Report { segments: 1, map_bytes: 43, reads: 5, extra_reads: 3, .. }
}

test "a line's first guess can be an earlier page, but only if that's in its run" {
  options = Options { capacity: 512, page_size: 1, max_error: 1 }
  expect report_after_reading(options, [0, 256, 286, 316, 317, 318, 319])
    is Report { segments: 2, map_bytes: 82, reads: 7, extra_reads: 4, .. }
  expect report_after_reading(options, [256, 286, 316, 317, 318, 319])
    is Report { segments: 2, map_bytes: 81, reads: 6, extra_reads: 3, .. }
}

test "the later of two first guesses wins a tie" {
  // A line that started one page early would serve the same nine addresses, with 8 extra reads.
  options = Options { capacity: 512, page_size: 1, max_error: 1 }
  expect report_after_reading(options, [0, 256, 276, 296, 316, 336, 356, 376, 396, 456])
    is Report { segments: 2, map_bytes: 85, reads: 10, extra_reads: 4, .. }
}

// A label's size

test "a report's label lists no more pages than a block has" {
  (pages_per_block, max_error, listed) = each<(PageCount, u8, Int)>((16, 16, 16), (256, 255, 256))
  drive = Drive(Options { capacity: 4096, page_size: 1, pages_per_block, max_error })
  expect drive.report().label_bytes == listed * 4 + 2
}

test "a label that doesn't fit its room has as many neighbors as do, the same on each side" {
  (label_room, label_bytes) = each<(Int?, Int)>(
    (none, 134),
    (Int.max_value(), 134),
    (1000, 134),
    (134, 134),
    (133, 126),
    (64, 62),
    (14, 14),
    (13, 6),
    (6, 6),
  )

  report = Drive(Options { capacity: 4096, page_size: 1, max_error: 16, label_room }).report()
  expect report.label_bytes == label_bytes and report.max_error == 16
}

test "a label that lists a whole block stays as it is if it fits" {
  (label_room, label_bytes) = each<(Int, Int)>((66, 66), (65, 62))
  options = Options {
    capacity: 4096,
    page_size: 1,
    pages_per_block: 16,
    max_error: 255,
    label_room,
  }

  expect Drive(options).report().label_bytes == label_bytes
}

test "a room that no label fits is refused, and a comparison's workload never runs" {
  room = each(5, 0, -1, Int.min_value())
  options = Options { capacity: 100, page_size: 1, max_error: each(4, 0), label_room: room }
  refusal = Problem.too_little_label_room(room)
  expect "{refusal}" == "a label needs at least 6 bytes, and the room is {room}"
  expect Drive(options) fails refusal

  var runs = 0
  expect compare_errors(options, [4, 0], (edit _) => { runs += 1 }) fails refusal
  expect runs == 0
  expect compare_errors(options, [], (edit _) => {}).is_empty()
}

expect Drive(Options { capacity: (1 << 32) - 1, label_room: 5 }) fails :too_little_label_room(5)

// Short labels in use

test "a short label still corrects a near miss" {
  var drive = Drive(Options { capacity: 256, page_size: 1, max_error: 16, label_room: 64 })
  written = [0, 1, 2, 8, 9, 10]
  for address in written { drive.write(address, [u8(100 + address)]) }
  drive.flush()
  for address in 0..=11 {
    expect drive.read(address)?.first()
      == if written.has(address) { u8(100 + address) } else { none }
  }

  expect drive.report()
    is Report { map_bytes: 43, segments: 1, reads: 6, extra_reads: 3, label_bytes: 62, .. }
}

test "pages with short labels are rewritten without loss" {
  var drive = patched_drive(map_budget: 203, label_room: 16)
  expect drive.report().label_bytes == 14
  expect_shrunk_to_203(drive.report())
  expect_pages(edit drive, address => patched_page(address))
}

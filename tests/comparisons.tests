// Comparing errors on one workload. test/catch_comparison.stet has the ways to catch a failure.

import flashmap { Options, Problem, Report, compare_errors, format_reports }
import random
import ./helpers { write_and_flush }

// What an error trades

test "the README's example gives the table that it shows" {
  reports = compare_errors(
    Options { capacity: 65_536, page_size: 4 },
    [0, 1, 4, 16],
    (edit drive) => {
      var rng = random.new(1)
      for address in 0..65_536 {
        if rng.below(3) > 0 { drive.write(address, "data") }
      }

      drive.flush()
      for address in 0..65_536 { _ = drive.read(address) }
    },
  )

  expect format_reports(reports).lines() == [
    "error  segments  map bytes  smaller  extra reads  label bytes  peak bytes  write amp  over budget",
    "    0     6,713     78,844     3.3x         0.0%            6      78,844       1.00            0",
    "    1     1,563     31,238     8.4x        53.9%           14      31,238       1.00            0",
    "    4       491     20,936    12.5x        77.8%           38      20,936       1.00            0",
    "   16       424     20,320    12.9x        80.7%          134      20,320       1.00            0",
  ]
}

test "a larger error trades extra reads for a smaller map" {
  var second_reads = List<Int>()
  reports = compare_errors(Options { capacity: 4096, page_size: 1 }, [0, 1, 8], (edit drive) => {
    var rng = random.new(1), count = 0
    for address in 0..4096 {
      if rng.chance(0.5) { drive.write(address, "x") }
    }

    drive.flush()

    for address in 0..4096 {
      reads_before = drive.flash_reads()
      _ = drive.read(address)
      if drive.flash_reads() == reads_before + 2 { count += 1 }
    }

    second_reads.push(count)
  })

  expect reports.map(row => row.extra_reads) == second_reads
  expect second_reads[0] == 0 and 0 < second_reads[1] < second_reads[2]
  expect reports[0].map_bytes > reports[1].map_bytes > reports[2].map_bytes
}

test "a larger error can give a larger map, since a line over two strides needs a bitmap" {
  reports = compare_errors(Options { capacity: 256, page_size: 1 }, [0, 4], (edit drive) => {
    for address in 0..128 by 2 { drive.write(address, "x") }
    for address in 131..256 by 2 { drive.write(address, "x") }
  })

  expect reports
    is [Report { segments: 2, map_bytes: 50, .. }, Report { segments: 1, map_bytes: 73, .. }]
}

// The drives that are made

test "a comparison uses the caller's options, and gives a report for each error in order" {
  options = Options {
    capacity: 16,
    page_size: 1,
    pages_per_block: 4,
    spare_percent: 100,
    buffer_pages: 8,
    compact_after: 0,
  }

  reports = compare_errors(options, [4, 0, 4], (edit drive) => {
    for n in 0..3 * 16 { drive.write(n % 16, "x") }
  })

  expect reports.map(row => row.max_error) == [4, 0, 4]
  expect reports.map(row => row.label_bytes) == [18, 6, 18]
  for row in reports {
    expect row.segments == 4 and row.overlaps == 0 and row.map_bytes == 68
    expect row.flash_writes == 48 and row.moved_pages == 0 and row.erases == 3
  }
}

test "a comparison gives each of its drives the same room" {
  options = Options {
    capacity: 1024,
    page_size: 1,
    spare_percent: 0,
    buffer_pages: 512,
    label_room: 32,
  }

  reports = compare_errors(options, [0, 2, 16], (edit drive) => {
    for n in 0..3 * 1024 { drive.write(n % 1024, "x") }
    for address in 0..1024 { _ = drive.read(address) }
  })

  expect reports.map(row => row.max_error) == [0, 2, 16]
  expect reports.map(row => row.label_bytes) == [6, 22, 30]
  for row in reports {
    expect row is Report { map_bytes: 164, segments: 4, reads: 1024, extra_reads: 0, .. }
    expect row is Report { flash_writes: 3072, erases: 7, .. }
  }
}

test "a comparison of a workload that does nothing reports an empty drive" {
  reports = compare_errors(Options { capacity: 100, page_size: 1 }, [4], (edit _) => {})
  expect reports is [Report { segments: 0, map_bytes: 32, flash_writes: 0, .. }]
}

// The last flush

test "a comparison covers a workload that never fills the buffer" {
  reports = compare_errors(Options { capacity: 2000, page_size: 1 }, [0, 4], (edit drive) => {
    for n in 0..100_000 { drive.write(n % 2000, "x") }
  })

  expect reports.size == 2
  for row in reports {
    expect row.mapped_addresses == 2000 and row.flash_writes == 2000
    expect row.segments == 8 and row.map_bytes == 328 and row.shrink_factor().to_fixed(1) == "24.4"
  }
}

test "a comparison covers the writes after the last full buffer, and doesn't compact them" {
  reports = compare_errors(Options { capacity: 65_536, page_size: 1 }, [4], (edit drive) => {
    for address in 0..65_536 { drive.write(address, "x") }
    for address in 0..65_536 by 256 { drive.write(address, "x") }
  })

  expect reports
    is [Report { segments: 512, overlaps: 256, map_bytes: 11_776, flash_writes: 65_792, .. }]
}

test "a comparison covers buffered writes, but counts no read that the buffer served" {
  reports = compare_errors(Options { capacity: 100, page_size: 1 }, [4], (edit drive) => {
    for address in 0..10 { drive.write(address, "x") }
    for address in 0..10 { _ = drive.read(address) }
  })

  expect reports
    is [Report { mapped_addresses: 10, segments: 1, map_bytes: 41, flash_writes: 10, reads: 0, .. }]
}

test "a comparison counts what its last flush moves and erases" {
  options = Options { capacity: 7, page_size: 1, pages_per_block: 8, spare_percent: 0 }
  reports = compare_errors(options, [4], (edit drive) => {
    // These fill the only block outside the reserve, so its four live pages have to move.
    for _ in 0..2 { write_and_flush(edit drive, [0, 1, 2, 3]) }
    drive.write(6, "x")
  })

  expect reports is [Report { flash_writes: 13, moved_pages: 4, erases: 1, reads: 0, .. }]
}

test "a comparison's last flush keeps to the budget" {
  options = Options { capacity: 256, page_size: 1, map_budget: 42 }
  reports = compare_errors(options, [4], (edit drive) => {
    for address in [0, 2] { write_and_flush(edit drive, [address]) }
    drive.write(4, "x")
  })

  expect reports is [Report { map_bytes: 41, peak_map_bytes: 47, rewritten_pages: 3, .. }]
}

// Failures

data BadTrace {}

test "a workload's own failure ends a comparison" {
  expect compare_errors(
    Options { capacity: 1 },
    [0],
    (edit _) => fail BadTrace {},
  ) fails BadTrace {}
}

test "a Problem in a later run ends a comparison" {
  var runs = 0
  expect compare_errors(Options { capacity: 100, page_size: 1 }, [0, 4, 16], (edit drive) => {
    runs += 1
    drive.write(if runs == 2 { -1 } else { 0 }, "x")
  }) fails Problem.out_of_range(-1)

  expect runs == 2
}

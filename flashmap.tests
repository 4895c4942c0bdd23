import random

test "a read sees the newest write, in the buffer or on flash" {
  var drive = Drive(Options { capacity: 100, page_size: 3 })
  drive.write(5, "one")
  drive.write(5, "two")
  expect drive.read(5)?.utf8_lossy() == "two" and drive.flash_reads() == 0
  drive.flush()
  expect drive.read(5)?.utf8_lossy() == "two" and drive.flash_reads() == 1
  drive.write(5, "six")
  expect drive.read(5)?.utf8_lossy() == "six"
  expect drive.read(4) is none and drive.read(6) is none
}

test "a bad address or page size is refused" {
  var drive = Drive(Options { capacity: 100, page_size: 3 }), short = [u8(0); 2]
  address = each(-1, 100, 1 << 32, Int.max_value(), Int.min_value())
  expect drive.write(address, "one") fails :out_of_range(_)
  expect drive.read(address) fails :out_of_range(_)
  expect drive.write(99, "four") fails :wrong_page_size(4)
  expect drive.read_into(99, edit short) fails :wrong_page_size(2)
  expect drive.read(0) is none and drive.read(99) is none
}

test "a drive whose pages can't all be numbered is refused" {
  expect Drive(Options { capacity: (1 << 32) - 1 }) fails :too_much_flash(_)
  expect Drive(Options { capacity: 1, pages_per_block: (1 << 31) + 1 }) fails :too_much_flash(_)
}

expect "{Problem.out_of_range(-1)}" == "the drive has no address -1"
expect "{Problem.wrong_page_size(5)}" == "5 bytes isn't the drive's page size"

expect "{Problem.too_much_flash(1 << 33)}"
  == "the drive needs 8589934592 flash pages, and the limit is 2^32"

test "a report counts what a sequential fill and two overwrites did" {
  var drive = Drive(Options { capacity: 1024, page_size: 1, spare_percent: 0, buffer_pages: 512 })
  for n in 0..3 * 1024 { drive.write(n % 1024, "x") }
  for address in 0..1024 { _ = drive.read(address) }

  expect drive.report() == Report {
    max_error: 4,
    map_bytes: 4 * (32 + 9),
    table_bytes: 4096,
    label_bytes: 38,
    mapped_addresses: 1024,
    segments: 4,
    overlaps: 0,
    reads: 1024,
    extra_reads: 0,
    flash_writes: 3 * 1024,
    moved_pages: 0,
    erases: 12 - 5,  // Twelve blocks were filled, and the first five were unused.
  }
}

test "a larger error trades extra reads for a smaller map" {
  var second_reads = List<Int>()
  reports = compare_errors(Options { capacity: 4096, page_size: 1 }, [0, 1, 8], (edit drive) => {
    var rng = random.new(1), count = 0
    for address in 0..4096 {
      if rng.chance(0.5) { drive.write(address, "x") }
    }

    drive.flush()

    for address in 0..4096 {
      reads_before = drive.flash_reads()
      _ = drive.read(address)
      if drive.flash_reads() == reads_before + 2 { count += 1 }
    }

    second_reads.push(count)
  })

  expect reports.map(row => row.extra_reads) == second_reads
  expect second_reads[0] == 0 and 0 < second_reads[1] < second_reads[2]
  expect reports[0].map_bytes > reports[1].map_bytes > reports[2].map_bytes
}

data BadTrace {}

test "a workload's own failure ends a comparison" {
  expect compare_errors(
    Options { capacity: 1 },
    [0],
    (edit _) => fail BadTrace {},
  ) fails BadTrace {}
}

test "reports are set out as a table" {
  unread = Drive(Options { capacity: 25_600 }).report()
  busy = Report { ..unread, segments: 1200, map_bytes: 20_000, reads: 8, extra_reads: 3 }
  expect format_reports([unread, busy]).lines() == [
    "error  segments  map bytes  smaller  extra reads  label bytes",
    "    4         0      3,200    32.0x            -           38",
    "    4     1,200     20,000     5.1x        37.5%           38",
  ]
}

type Address = Int where 0 <= it < 700
type Count = Int where 1 <= it <= 300
type Spacing = Int where 1 <= it <= 70

type Step =
  | write(Address)
  | write_strided(Address, Count, Spacing)
  | write_uneven(Address, Count, Spacing)
  | flush
  | compact

type Steps = List<Step> where it.size <= 24

// A drive, and a plain table of what it should hold. Each write's page is a new serial number.
type Checked { drive: Drive, model: Map<Int, u32> = Map(), serial: u32 = 0 }

fn Checked.write(edit self, address: Int) {
  wrapped = address % @drive.options.capacity
  @serial += 1
  @drive.write(wrapped, @serial.le_bytes())
  @model[wrapped] = @serial
}

fn Checked.apply(edit self, step: Step, edit rng: random.Rng) {
  match step {
    :write(address) => @write(address)
    :write_strided(start, count, stride) => for i in 0..count { @write(start + i * stride) }
    :write_uneven(start, count, spacing) => {
      for _ in 0..count { @write(start + rng.below(count * spacing)) }
    }
    :flush => {
      @drive.flush()
      expect @drive.report().mapped_addresses == @model.size
    }
    :compact => {
      @drive.compact()
      expect @drive.report().overlaps == 0
    }
  }
}

fn Checked.expect_every_read(edit self) {
  for address in 0..@drive.options.capacity {
    reads_before = @drive.flash_reads()
    expect @drive.read(address)?.load_le32(0) == @model.get(address)
    expect @drive.flash_reads() - reads_before <= if @drive.options.max_error == 0 { 1 } else { 2 }
  }
}

fn pick(edit rng: random.Rng, choices: [Int]) -> Int { choices[rng.below(choices.size)] }

fn random_options(edit rng: random.Rng) -> Options {
  Options {
    capacity: pick(edit rng, [1, 40, 256, 257, 700, 700]),
    max_error: u8(pick(edit rng, [0, 1, 2, 4, 16, 255])),
    page_size: 4,
    pages_per_block: pick(edit rng, [1, 7, 16, 64, 300]),
    spare_percent: u16(pick(edit rng, [0, 10, 100])),
    buffer_pages: pick(edit rng, [1, 10, 100, 1000]),
    compact_after: if rng.chance(0.3) { none } else { u32(pick(edit rng, [0, 20, 128])) },
  }
}

test "a drive agrees with a plain table" (seed: Int, steps: Steps) {
  var rng = random.new(seed)
  var checked = Checked { drive: Drive(random_options(edit rng)) }
  for step in steps {
    checked.apply(step, edit rng)
    checked.expect_every_read()
  }
}

test "a full drive with no spare flash can be overwritten again and again" {
  options = Options {
    capacity: each(319, 320),
    max_error: each(0, 3, 255),
    page_size: 4,
    pages_per_block: 32,
    spare_percent: 0,
    buffer_pages: 50,
  }

  var rng = random.new(1), checked = Checked { drive: Drive(options) }
  for address in 0..options.capacity { checked.write(address) }
  for _ in 0..30 {
    checked.apply(:write_uneven(rng.below(320), 100, 2), edit rng)
    checked.expect_every_read()
  }
}

test "a block that's far larger than memory only takes what's written to it" {
  var drive = Drive(Options { capacity: 1, pages_per_block: 1 << 31 })
  page = List.filled(4096, u8(7))
  drive.write(0, page)
  drive.flush()
  expect drive.read(0) == page
}

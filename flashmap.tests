import random

test "a read sees the newest write, in the buffer or on flash" {
  var drive = Drive(Options { capacity: 100, page_size: 3 })
  drive.write(5, "one")
  drive.write(5, "two")
  expect drive.read(5)?.utf8_lossy() == "two" and drive.flash_reads() == 0
  drive.flush()
  expect drive.read(5)?.utf8_lossy() == "two" and drive.flash_reads() == 1
  drive.write(5, "six")
  expect drive.read(5)?.utf8_lossy() == "six"
  expect drive.read(4) is none and drive.read(6) is none
}

test "a bad address or page size is refused" {
  var drive = Drive(Options { capacity: 100, page_size: 3 }), short = [u8(0); 2]
  address = each(-1, 100, 1 << 32, Int.max_value(), Int.min_value())
  expect drive.write(address, "one") fails :out_of_range(_)
  expect drive.read(address) fails :out_of_range(_)
  expect drive.write(99, "four") fails :wrong_page_size(4)
  expect drive.read_into(99, edit short) fails :wrong_page_size(2)
  expect drive.read(0) is none and drive.read(99) is none
}

test "a drive whose pages can't all be numbered is refused" {
  expect Drive(Options { capacity: (1 << 32) - 1 }) fails :too_much_flash(_)
  expect Drive(Options { capacity: 1, pages_per_block: (1 << 31) + 1 }) fails :too_much_flash(_)
}

type Address = Int where 0 <= it < 700
type Count = Int where 1 <= it <= 300
type Spacing = Int where 1 <= it <= 70

type Step =
  | write(Address)
  | write_strided(Address, Count, Spacing)
  | write_uneven(Address, Count, Spacing)
  | flush
  | compact

type Steps = List<Step> where it.size <= 24

// A drive, and a plain table of what it should hold. Each write's page is a new serial number.
type Checked { drive: Drive, model: Map<Int, u32> = Map(), serial: u32 = 0 }

fn Checked.write(edit self, address: Int) {
  wrapped = address % @drive.options.capacity
  @serial += 1
  @drive.write(wrapped, @serial.le_bytes())
  @model[wrapped] = @serial
}

fn Checked.apply(edit self, step: Step, edit rng: random.Rng) {
  match step {
    :write(address) => @write(address)
    :write_strided(start, count, stride) => for i in 0..count { @write(start + i * stride) }
    :write_uneven(start, count, spacing) => {
      for _ in 0..count { @write(start + rng.below(count * spacing)) }
    }
    :flush => @drive.flush()
    :compact => @drive.compact()
  }
}

fn Checked.expect_every_read(edit self) {
  for address in 0..@drive.options.capacity {
    reads_before = @drive.flash_reads()
    expect @drive.read(address)?.load_le32(0) == @model.get(address)
    expect @drive.flash_reads() - reads_before <= if @drive.options.max_error == 0 { 1 } else { 2 }
  }
}

fn pick(edit rng: random.Rng, choices: [Int]) -> Int { choices[rng.below(choices.size)] }

fn random_options(edit rng: random.Rng) -> Options {
  Options {
    capacity: pick(edit rng, [1, 40, 256, 257, 700, 700]),
    max_error: u8(pick(edit rng, [0, 1, 2, 4, 16, 255])),
    page_size: 4,
    pages_per_block: pick(edit rng, [1, 7, 16, 64, 300]),
    spare_percent: u16(pick(edit rng, [0, 10, 100])),
    buffer_pages: pick(edit rng, [1, 10, 100, 1000]),
    compact_after: if rng.chance(0.3) { none } else { u32(pick(edit rng, [0, 20, 128])) },
  }
}

test "a drive agrees with a plain table" (seed: Int, steps: Steps) {
  var rng = random.new(seed)
  var checked = Checked { drive: Drive(random_options(edit rng)) }
  for step in steps {
    checked.apply(step, edit rng)
    checked.expect_every_read()
  }
}

test "a full drive with no spare flash can be overwritten again and again" {
  options = Options {
    capacity: each(319, 320),
    max_error: each(0, 3, 255),
    page_size: 4,
    pages_per_block: 32,
    spare_percent: 0,
    buffer_pages: 50,
  }

  var rng = random.new(1), checked = Checked { drive: Drive(options) }
  for address in 0..options.capacity { checked.write(address) }
  for _ in 0..30 {
    checked.apply(:write_uneven(rng.below(320), 100, 2), edit rng)
    checked.expect_every_read()
  }
}

test "a block that's far larger than memory only takes what's written to it" {
  var drive = Drive(Options { capacity: 1, pages_per_block: 1 << 31 })
  page = List.filled(4096, u8(7))
  drive.write(0, page)
  drive.flush()
  expect drive.read(0) == page
}

// Drives of many shapes, run on generated workloads and compared with plain models. The tests of
// single rules are in tests/, with a file for each topic.

import random
import ./tests/helpers { addresses_below, write_and_flush }

// Looking inside a drive

// The page that the map guesses for an address.
pub fn guess_for(drive: Drive, address: Int) -> u32? { drive.store.map.guess(u32(address)) }

// The map's size, added up from its groups and not taken from its running total.
fn added_up_size(drive: Drive) -> Int { drive.store.map.groups.sum(group => group.memory_size()) }

// The bytes that the largest label beside a live page takes, as read from a copy of the flash.
fn Drive.largest_label(self) -> Int {
  var chip = copy @store.flash, largest = 0
  for address in 0..@options.capacity {
    guess = @store.map.guess(u32(address)) else continue
    home = chip.read_page(guess, (_, label) => label.find(u32(address))) else panic("it's listed")
    size = chip.read_page(home, (_, label) => {
      var first = home, last = home
      while first > 0 and label.lists_page(first - 1) { first -= 1 }
      while label.lists_page(last + 1) { last += 1 }
      4 * Int(last - first + 1) + 2
    })

    largest = max(largest, size)
  }

  largest
}

// Generated options and workloads

fn pick(edit rng: random.Rng, choices: [Int]) -> Int { choices[rng.below(choices.size)] }

fn random_options(edit rng: random.Rng) -> Options {
  Options {
    capacity: pick(edit rng, [1, 40, 256, 257, 700, 700]),
    max_error: u8(pick(edit rng, [0, 1, 2, 4, 16, 255])),
    page_size: 4,
    pages_per_block: pick(edit rng, [1, 7, 16, 64, 300]),
    spare_percent: u16(pick(edit rng, [0, 10, 100])),
    buffer_pages: pick(edit rng, [1, 10, 100, 1000]),
    compact_after: if rng.chance(0.3) { none } else { u32(pick(edit rng, [0, 20, 128])) },
    label_room: if rng.chance(0.5) { none } else { pick(edit rng, [6, 13, 14, 30, 64, 66, 134]) },
  }
}

type MaxErrors = List<u8> where it.size <= 3
type Address = Int where 0 <= it < 700
type Count = Int where 1 <= it <= 300
type Spacing = Int where 1 <= it <= 70
type Percent = Int where 0 <= it <= 100

type Step =
  | write(Address)
  | write_strided(Address, Count, Spacing)
  | write_uneven(Address, Count, Spacing)
  | flush
  | compact
  | shrink(Percent)

type Steps = List<Step> where it.size <= 24

// One call of a drive. A shrink's target is a share of the map's size at the time.
type Call = write(Int) | flush | compact | shrink(Percent)

fn calls_for(step: Step, edit rng: random.Rng) -> List<Call> {
  match step {
    :write(address) => [:write(address)]
    :write_strided(start, count, stride) =>
      List.filled_by(count, i => Call.write(start + i * stride))
    :write_uneven(start, count, spacing) => {
      List.filled_by(count, _ => Call.write(start + rng.below(count * spacing)))
    }
    :flush => [:flush]
    :compact => [:compact]
    :shrink(percent) => [:shrink(percent)]
  }
}

// Models

// A drive, and a plain table of what it should hold. Each write's page is a new serial number.
type Checked {
  drive: Drive,
  model: Map<Int, u32> = Map(),
  serial: u32 = 0,
  buffered: Set<Int> = Set(),
  flushed_pages: Int = 0,
  peak_map_bytes: Int = 0,
}

fn Checked.make_calls(edit self, calls: [Call]) {
  for call in calls {
    match call {
      :write(address) => @write(address % @drive.options.capacity)
      :flush => @flush()
      :compact => @compact()
      :shrink(percent) => @shrink(added_up_size(@drive) * percent / 100)
    }
  }
}

fn Checked.write(edit self, address: Int) {
  @serial += 1
  @drive.write(address, @serial.le_bytes())
  @model[address] = @serial
  @buffered.add(address)
  if @buffered.size == @drive.options.buffer_pages { @note_flush() }
  @note_size()
}

fn Checked.flush(edit self) {
  @drive.flush()
  @note_flush()
  @note_size()
  expect @drive.report().mapped_addresses == @model.size
}

fn Checked.compact(edit self) {
  @drive.compact()
  @note_size()
  expect @drive.report().overlaps == 0
}

fn Checked.shrink(edit self, target: ByteCount) {
  before = @drive.report()
  is_within = @drive.shrink(target)
  @note_size()

  after = @drive.report()
  expect is_within == (after.map_bytes <= target)
  expect if before.map_bytes <= target { after == before } else { after.overlaps == 0 }
}

fn Checked.note_flush(edit self) {
  @flushed_pages += @buffered.size
  @buffered.clear()
}

fn Checked.note_size(edit self) {
  @peak_map_bytes = max(@peak_map_bytes, added_up_size(@drive))
}

// Checks what has to hold between any two calls.
fn Checked.expect_agreement(edit self) {
  @expect_true_report()
  @expect_every_read()
}

fn Checked.expect_true_report(self) {
  report = @drive.report()

  // Every page that was programmed was either flushed, moved or rewritten.
  expect report.moved_pages + report.rewritten_pages == report.flash_writes - @flushed_pages

  // The table owns up to every address whose newest write isn't on flash yet.
  warning = format_reports([report]).trim_end().cut_text("  (").1
  expect warning == if @buffered.is_empty() { none } else { "{@buffered.size} still buffered)" }

  expect report.map_bytes == added_up_size(@drive)

  // With a budget, the map can peak inside a flush, where only a drive that's shrunk by hand shows
  // it.
  if @drive.options.map_budget is none { expect report.peak_map_bytes == @peak_map_bytes }
}

fn Checked.expect_every_read(edit self) {
  for address in 0..@drive.options.capacity {
    reads_before = @drive.flash_reads()
    expect @drive.read(address)?.load_le32(0) == @model.get(address)
    expect @drive.flash_reads() - reads_before <= if @drive.options.max_error == 0 { 1 } else { 2 }
  }
}

// Takes the steps and then reads every address, which leaves the last writes in the buffer.
fn run_workload(take drive: Drive, steps: Steps, seed: Int) -> Checked {
  var rng = random.new(seed), checked = Checked { drive }
  for step in steps {
    checked.make_calls(calls_for(step, edit rng))
    checked.expect_true_report()
  }

  checked.expect_every_read()
  checked
}

// A drive with no budget, which is shrunk to `target` after each flush that writes something.
type ShrunkByHand { checked: Checked, target: ByteCount, missed_targets: Int = 0 }

fn ShrunkByHand.make_calls(edit self, calls: [Call]) {
  for call in calls {
    flushed_before = @checked.flushed_pages
    @checked.make_calls([call])
    if @checked.flushed_pages > flushed_before and not @checked.drive.shrink(@target) {
      @missed_targets += 1
    }

    @checked.note_size()
  }
}

// The label that a room allows, found by trying each width in turn.
fn slow_label(options: Options, room: Int) -> (u8, Int) {
  full_size = 4 * min(2 * Int(options.max_error) + 1, options.pages_per_block) + 2
  if full_size <= room { return (options.max_error, full_size) }

  var each_side = 0
  while 4 * (2 * (each_side + 1) + 1) + 2 <= room { each_side += 1 }
  (u8(each_side), 4 * (2 * each_side + 1) + 2)
}

// Tests

test "a drive agrees with a plain table" (seed: Int, steps: Steps) {
  var rng = random.new(seed)
  var checked = Checked { drive: Drive(random_options(edit rng)) }
  for step in steps {
    checked.make_calls(calls_for(step, edit rng))
    checked.expect_agreement()
  }
}

test "a full drive with no spare flash can be overwritten again and again" {
  options = Options {
    capacity: each(319, 320),
    max_error: each(0, 3, 255),
    page_size: 4,
    pages_per_block: 32,
    spare_percent: 0,
    buffer_pages: 50,
  }

  var rng = random.new(1), checked = Checked { drive: Drive(options) }
  for address in 0..options.capacity { checked.write(address) }
  for _ in 0..30 {
    checked.make_calls(calls_for(:write_uneven(rng.below(320), 100, 2), edit rng))
    checked.expect_agreement()
  }

  expect checked.drive.report().moved_pages > 0
}

test "a drive with a budget agrees with a plain table, and with one that's shrunk by hand" (
  seed: Int,
  steps: Steps,
) {
  var rng = random.new(seed)
  options = random_options(edit rng)
  map_budget = pick(edit rng, [0, 50, 150, 300, 600, 1500])
  var budgeted = Checked { drive: Drive(Options { ..options, map_budget }) }
  var by_hand = ShrunkByHand { checked: Checked { drive: Drive(options) }, target: map_budget }
  for step in steps {
    calls = calls_for(step, edit rng)
    budgeted.make_calls(calls)
    budgeted.expect_agreement()
    by_hand.make_calls(calls)
    by_hand.checked.expect_agreement()
    expect budgeted.drive.report()
      == Report { ..by_hand.checked.drive.report(), flushes_over_budget: by_hand.missed_targets }
  }
}

// One block holds all of these writes, so a rewrite can always make the full group one plain line.
test "however a full group is overwritten, a shrink can bring it within two plain lines" (
  seed: Int,
) {
  var rng = random.new(seed)
  max_error = u8(pick(edit rng, [0, 1, 4, 255]))
  var drive = Drive(Options { capacity: 256, page_size: 1, pages_per_block: 4096, max_error })
  write_and_flush(edit drive, addresses_below(256))
  for _ in 0..1 + rng.below(3) {
    (start, stride, is_regular) = (rng.below(256), 1 + rng.below(16), rng.chance(0.5))
    for address in start..256 by stride {
      if is_regular or rng.chance(0.5) { drive.write(address, "x") }
    }

    drive.flush()
  }

  expect drive.shrink(50)
}

test "a drive's labels fit its room, and it acts like one whose error is their reach" (
  seed: Int,
  steps: Steps,
) {
  var rng = random.new(seed)
  room = 6 + rng.below(1 << rng.below(12))
  map_budget: ByteCount? = if rng.chance(0.5) { none } else { pick(edit rng, [0, 150, 600]) }
  options = Options { ..random_options(edit rng), map_budget, label_room: room }
  (reach, label_bytes) = slow_label(options, room)

  // If the full label fits, these two differ only in that one has no limit.
  var limited = Checked { drive: Drive(options) }
  var unlimited = Checked {
    drive: Drive(Options { ..options, max_error: reach, label_room: none }),
  }

  for step in steps {
    calls = calls_for(step, edit rng)
    limited.make_calls(calls)
    limited.expect_agreement()
    unlimited.make_calls(calls)
    unlimited.expect_agreement()
    expect limited.drive.largest_label() <= label_bytes <= room
    expect limited.drive.flash_reads() == unlimited.drive.flash_reads()
    expect limited.drive.report()
      == Report { ..unlimited.drive.report(), max_error: options.max_error, label_bytes }
  }
}

test "a comparison agrees with drives that are run by hand and flushed once" (
  seed: Int,
  steps: Steps,
  max_errors: MaxErrors,
) {
  var rng = random.new(seed)
  options = random_options(edit rng)
  reports = compare_errors(options, max_errors, (edit drive) => {
    drive = run_workload(drive, steps, seed).drive
  })

  expect reports.size == max_errors.size
  for row, max_error in max_errors {
    var by_hand = run_workload(Drive(Options { ..options, max_error }), steps, seed)
    if by_hand.buffered.is_empty() { expect reports[row] == by_hand.drive.report() }
    by_hand.drive.flush()
    expect reports[row].mapped_addresses == by_hand.model.size
    expect reports[row] == by_hand.drive.report()
  }
}

// Times a large drive, and checks every read against a plain table. Its arguments are the drive's
// capacity in pages and, if it has one, the map's budget in bytes.

import flashmap { ByteCount, Drive, Options, PageCount }
import random

// A workload writes extents of this many pages, twice the drive's size in all.
table Workload | extent_pages: Int | is_random: Bool {
  sequential   | 1                 | false
  extents      | 32                | true
  scattered    | 1                 | true
}

// Each page holds the serial number of its write. Returns the newest for each address, or 0.
fn write_all(edit drive: Drive, workload: Workload, writes: Int) -> List<u64> {
  capacity = drive.options.capacity
  var rng = random.new(1), newest = List.filled(capacity, u64(0)), address = 0
  for done in 0..writes {
    if workload.is_random and done % workload.extent_pages == 0 { address = rng.below(capacity) }

    serial = u64(done + 1)
    drive.write(address, serial.le_bytes())
    newest[address] = serial
    address = (address + 1) % capacity
  }

  drive.flush()
  newest
}

fn read_at_random(edit drive: Drive, newest: [u64], reads: Int) {
  var rng = random.new(2), page = [u8(0); 8]
  for _ in 0..reads {
    address = rng.below(newest.size)
    serial = if drive.read_into(address, edit page) { page.load_le64(0) } else { 0 }
    if serial != newest[address] { panic("a read didn't return the newest write") }
  }
}

fn nanoseconds_each(start: MonotonicTime, count: Int) -> Int {
  (Clock.monotonic() - start).micros() * 1000 / count
}

fn run(workload: Workload, options: Options) {
  capacity = options.capacity
  var drive = Drive(options)
  write_start = Clock.monotonic()
  newest = write_all(edit drive, workload, 2 * capacity)
  write_time = nanoseconds_each(write_start, 2 * capacity)

  read_start = Clock.monotonic()
  read_at_random(edit drive, newest, capacity)
  read_time = nanoseconds_each(read_start, capacity)

  report = drive.report()
  Console.print("{workload.name}: {write_time} ns a write, {read_time} ns a random read")
  Console.print("{report.moved_pages.with_commas()} pages were moved to reclaim blocks")
  Console.print(flashmap.format_reports([report]))
}

fn requested_options() -> Options? {
  arguments = Env.args()
  if not (1 <= arguments.size <= 2) { return none }

  var options = Options { capacity: try PageCount.of(try arguments[0].to_int()), page_size: 8 }
  if arguments is [_, budget] { options.map_budget = try ByteCount.of(try budget.to_int()) }
  options
}

fn main() -> u8 {
  options = requested_options() else {
    Log.line("usage: bench PAGES [BUDGET]")
    return 2
  }

  for workload in Workload.all { run(workload, options) }
  0
}

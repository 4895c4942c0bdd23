// A simulated flash drive whose address map is a set of line segments, in place of one entry for
// each page.
//
// Buffered writes are sorted and placed together, and a line predicts each one's page to within a
// chosen error. When it misses, the label beside the page that it hit says where to look.

pub module

import ./device/batch { WriteBuffer }
import ./device/blocks
import ./device/counter
import ./device/flash
import ./map/address_map { AddressMap }
import ./order { has_no_repeats }
import ./report
import ./shrink/shrinker { Shrinker }
import ./store { Store }

pub type ByteCount = Int where it >= 0
pub type PageCount = flash.PageCount
pub type PageSize = batch.PageSize
pub type Report = report.Report

// Page numbers are 32 bits wide, which is 16 TiB of flash in pages of 4 KiB.
const max_flash_pages = 1 << 32

pub data Options {
  // The drive's addresses are 0 to capacity - 1, and each holds one page.
  capacity: PageCount,
  // How many pages a guess may be off by. A segment has at most 256 pages, so 255 is no bound.
  max_error: u8 = 4,
  // In bytes. The map doesn't depend on it, so small pages let you simulate a large drive.
  page_size: PageSize = 4096,
  pages_per_block: PageCount = 256,
  // Flash beyond the capacity. With less, more pages have to be moved to reclaim a block.
  spare_percent: u16 = 20,
  // The write buffer is flushed when it holds this many different addresses.
  buffer_pages: PageCount = 2048,
  // Each group of 256 addresses is compacted once this many of its pages have gone to flash since
  // the last time. With none, layers pile up until the whole map is compacted.
  compact_after: u32? = 128,
  // In bytes. Each flush that writes something ends by shrinking the map to this, if it can.
  map_budget: ByteCount? = none,
  // The bytes that a label may take beside each page, from 6 up. If that's too few for the error, a
  // label lists fewer neighbors, and a guess is off by no more than it lists on each side.
  label_room: Int? = none,
}

pub type Problem =
  | out_of_range(Int)
  | wrong_page_size(Int)
  | too_much_flash(Int)
  | too_little_label_room(Int)

Problem is Shown {
  fn text(self) -> Text {
    match self {
      :out_of_range(address) => "the drive has no address {address}"
      :wrong_page_size(size) => "{size} bytes isn't the drive's page size"
      :too_much_flash(pages) => "the drive needs {pages} flash pages, and the limit is 2^32"
      :too_little_label_room(room) =>
        "a label needs at least {flash.min_label_size} bytes, and the room is {room}"
    }
  }
}

pub type Drive {
  pub readonly options: Options,
  buffer: WriteBuffer,
  store: Store,
  shrinker: Shrinker,
}
  claim @store.map.capacity == @options.capacity and @store.map.max_miss <= @options.max_error
  // A label that's cut short has as many neighbors as fit. Any other drive uses the whole error.
  claim if @options.label_room is some(room) and room < full_label_bytes(@options) {
    places = 2 * @store.map.max_miss + 1
    @store.flash.label_size() == bytes_to_list(places)
      and bytes_to_list(places) <= room < bytes_to_list(places + 2)
  } else {
    @store.map.max_miss == @options.max_error
      and @store.flash.label_size() == full_label_bytes(@options)
  }
  claim @store.flash.page_size == @options.page_size
    and @buffer.batch.page_size == @options.page_size
  claim @store.flash.pages_per_block == @options.pages_per_block
    and @store.flash.pages().size == flash_pages_for(@options)
  claim @shrinker.is_in_step(@store)
  claim @shrinker.peak_map_bytes >= @store.map.bytes
  claim @buffer.count() < @options.buffer_pages
  claim every address in @buffer.batch.addresses() { address < @options.capacity }
  claim every pub method { @options == old @options }
  // Only a write changes what an address holds.
  claim every pub method except [write] {
    every address: Int { @contents(address) == (old self).contents(address) }
  }
  // A read is counted once if it went to flash, and as extra if it went there twice.
  claim every pub method except [write, flush, shrink] {
    taken = @flash_reads() - (old self).flash_reads()
    @store.reads == old @store.reads + Int(taken > 0)
      and @store.extra_reads == old @store.extra_reads + Int(taken == 2)
  }
  claim every pub method except [read, read_into] {
    @store.reads == old @store.reads and @store.extra_reads == old @store.extra_reads
  }
  claim every pub method { @shrinker.peak_map_bytes >= old @shrinker.peak_map_bytes }
  claim every pub method except [write, flush] {
    @shrinker.flushes_over_budget == old @shrinker.flushes_over_budget
  }
  claim every pub method except [shrink] {
    if @options.map_budget is none { @shrinker.rewritten_pages == old @shrinker.rewritten_pages }
  }

// What an address holds, or none if it was never written. Claims tie this to writes and reads.
pub spec fn Drive.contents(self, address: Int) -> [u8]? {
  if not (0 <= address < @options.capacity) { return none }
  @buffer.batch.page_for(u32(address)) else @store.stored(u32(address))
}

// A read goes to flash only for a page that's there, and goes twice only if the map's guess misses.
spec fn Drive.flash_reads_for(self, address: u32) -> Int {
  if @buffer.batch.page_for(address) is not none { return 0 }
  guess = @store.guess(address) else return 0
  if @store.home(address) == guess { 1 } else { 2 }
}

// On any drive, the guess that a read starts from is within the chosen error of the page that it
// returns, and the label at the guess lists that page.
pub proof fn guesses_keep_to_the_error(drive: Drive, address: u32) {
  claim if drive.store.guess(address) is some(guess) {
    drive.store.home(address) is some(home) and (guess - home).abs() <= drive.options.max_error
  }
}

// On any drive, no label on flash takes more than the size that a report gives, or the room.
pub proof fn labels_keep_to_the_room(drive: Drive, number: Int) {
  claim if drive.store.flash.pages().get(number) is some(some(page)) {
    size = bytes_to_list(page.last - page.first + 1)
    size <= drive.store.flash.label_size()
      and if drive.options.label_room is some(room) { size <= room }
  }
}

spec fn bytes_to_list(pages: Int) -> Int { 4 * pages + 2 }

// What a label takes if it has all the room that it wants.
spec fn full_label_bytes(options: Options) -> Int {
  bytes_to_list(min(2 * options.max_error + 1, options.pages_per_block))
}

// The capacity and its spare, rounded down to whole blocks, and two blocks more.
spec fn flash_pages_for(options: Options) -> Int {
  pages = options.capacity * (100 + options.spare_percent) / 100
  pages - pages % options.pages_per_block + 2 * options.pages_per_block
}

// Makes a drive on which nothing has been written.
pub fn Drive.new(options: Options) -> Drive fails Problem {
  claim never panics
  claim terminates
  claim fails
    == (flash_pages_for(options) > 1 << 32 or (options.label_room is some(room) and room < 6))
  claim if succeeds {
    result.options == options and every address: Int { result.contents(address) is none }
  }

  reach = label_reach(options)
  block_count =
    blocks.blocks_needed(options.capacity, options.pages_per_block, options.spare_percent)
  flash_pages = block_count * options.pages_per_block
  if flash_pages > max_flash_pages { fail :too_much_flash(flash_pages) }

  // One label has to correct any miss, so a guess may only be off by a label's reach.
  map = AddressMap(options.capacity, reach, options.compact_after)
  Drive {
    options,
    buffer: WriteBuffer(options.page_size),
    shrinker: Shrinker(map),
    store: Store(map, block_count, options.pages_per_block, options.page_size),
  }
}

// How many neighbors a label lists on each side.
fn label_reach(options: Options) -> u8 fails Problem {
  room = options.label_room else return options.max_error
  if room < flash.min_label_size { fail :too_little_label_room(room) }
  flash.reach_that_fits(options.max_error, options.pages_per_block, room)
}

// Writes one whole page. Reads see it at once, though it only reaches flash at the next flush.
pub fn Drive.write(edit self, address: Int, page: [u8]) fails Problem {
  claim never panics except [counter.add]
  claim terminates
  claim succeeds == (0 <= address < @options.capacity and page.size == @options.page_size)
  claim if fails { identical(self, old self) }
  claim if succeeds { @contents(address) == page }
  claim every other: Int {
    other == address or @contents(other) == (old self).contents(other)
  }

  // A write only leaves the buffer empty by flushing it.
  claim if succeeds and @buffer.count() == 0 {
    @shrinker.has_kept_budget(old @shrinker, @store.map, @options.map_budget)
  } else {
    identical(@store, old @store) and identical(@shrinker, old @shrinker)
  }

  @buffer.put(@checked_address(address, page.size), page)
  if @buffer.count() >= @options.buffer_pages {
    flush_buffer(edit @buffer, edit @store, edit @shrinker, @options.map_budget)
  }
}

// Returns the newest page that was written to an address, or none if there never was one.
pub fn Drive.read(edit self, address: Int) -> List<u8>? fails Problem {
  claim never panics except [counter.add]
  claim terminates
  claim succeeds == (0 <= address < @options.capacity)
  claim if succeeds { result == @contents(address) }
  claim if succeeds {
    @flash_reads() == (old self).flash_reads() + (old self).flash_reads_for(u32(address))
  }

  claim @flash_reads() <= (old self).flash_reads() + 2
  claim if @options.max_error == 0 { @flash_reads() <= (old self).flash_reads() + 1 }
  claim if fails or result is none { @flash_reads() == (old self).flash_reads() }
  claim if fails { identical(self, old self) }

  var page = List.filled(@options.page_size, u8(0))
  if @read_into(address, edit page) { page } else { none }
}

// Reads without allocating. If the address was never written, it returns false and leaves `page`
// as it was.
pub fn Drive.read_into(edit self, address: Int, edit page: [u8]) -> Bool fails Problem {
  claim never panics except [counter.add]
  claim never allocates
  claim terminates
  claim succeeds == (0 <= address < @options.capacity and page.size == @options.page_size)
  claim if succeeds {
    @contents(address) == if result { page } else { none }
  }

  claim if succeeds {
    @flash_reads() == (old self).flash_reads() + (old self).flash_reads_for(u32(address))
  }

  claim @flash_reads() <= (old self).flash_reads() + 2
  claim if @options.max_error == 0 { @flash_reads() <= (old self).flash_reads() + 1 }
  claim if fails or not result {
    page == old page and @flash_reads() == (old self).flash_reads()
  }

  claim if fails { identical(self, old self) }

  checked = @checked_address(address, page.size)
  if @buffer.get(checked) is some(buffered) {
    page.copy_from(buffered)
    return true
  }

  @store.read_into(checked, edit page)
}

// Sorts the buffered writes, puts them on flash and lays their segments over the older ones. If
// there were any, it then shrinks the map to its budget.
pub fn Drive.flush(edit self) {
  claim never panics except [counter.add]
  claim terminates
  claim @buffer.count() == 0
  claim if (old @buffer).count() > 0 {
    @shrinker.has_kept_budget(old @shrinker, @store.map, @options.map_budget)
  } else {
    identical(self, old self)
  }

  flush_buffer(edit @buffer, edit @store, edit @shrinker, @options.map_budget)
}

// Flattens the map, so that no segment lies over another. It doesn't touch the flash, even if that
// leaves the map over budget.
pub fn Drive.compact(edit self) {
  claim never panics
  claim terminates
  claim every address: u32 { @store.map.predictions(address).size <= 1 }
  claim every address: u32 { @store.guess(address) == (old @store).guess(address) }
  claim identical(@buffer, old @buffer) and identical(@store.flash, old @store.flash)

  @shrinker.compact(edit @store)
}

// Compacts the map and rewrites its most fragmented groups on flash, as far as it takes to bring it
// within `target` bytes. Returns whether it ended within. Buffered writes stay buffered.
pub fn Drive.shrink(edit self, target: ByteCount) -> Bool {
  claim never panics except [counter.add]
  claim terminates
  claim result == (@store.map.bytes <= target)
  claim result or @shrinker.queue.has_nothing_to_rewrite(@store.map)
  claim if old @store.map.bytes <= target { identical(self, old self) }
  claim identical(@buffer, old @buffer)

  @shrinker.shrink(edit @store, target)
}

// Every page that has been read from flash so far, including to reclaim blocks and rewrite groups.
pub fn Drive.flash_reads(self) -> Int { @store.flash.reads }

// Measures the map as it stands, by walking all of it. It only counts the addresses of buffered
// writes, so flush first to have them in the other figures.
pub fn Drive.report(self) -> Report {
  claim result.reads == @store.reads and result.extra_reads == @store.extra_reads
  claim result.table_bytes == 4 * @options.capacity
  claim result.max_error == @options.max_error and result.label_bytes == @store.flash.label_size()
  claim result.map_bytes == @store.map.bytes and result.peak_map_bytes == @shrinker.peak_map_bytes
  claim result.rewritten_pages == @shrinker.rewritten_pages
    and result.flushes_over_budget == @shrinker.flushes_over_budget

  // Each address that has a write in the buffer is counted once.
  spec buffered = @buffer.batch.addresses()
  claim result.buffered_addresses == buffered.size and has_no_repeats(buffered)

  census = @store.map.census()
  Report {
    max_error: @options.max_error,
    map_bytes: Int(@store.map.bytes),
    peak_map_bytes: Int(@shrinker.peak_map_bytes),
    table_bytes: @options.capacity * 4,
    label_bytes: @store.flash.label_size(),
    mapped_addresses: census.addresses,
    buffered_addresses: @buffer.count(),
    segments: census.segments,
    overlaps: census.overlaps,
    reads: @store.reads,
    extra_reads: @store.extra_reads,
    flash_writes: @store.flash.writes,
    moved_pages: @store.moved_pages,
    rewritten_pages: @shrinker.rewritten_pages,
    erases: @store.flash.erases,
    flushes_over_budget: @shrinker.flushes_over_budget,
  }
}

// Runs a workload on a new drive for each error, and reports on each drive after one last flush.
// E is only the workload's own failures, so one `catch` takes a Problem wherever it came from.
pub fn compare_errors<E>(
  options: Options,
  max_errors: [u8],
  workload: fn(edit Drive) fails Problem | E,
) -> List<Report> fails Problem | E {
  // Each error gets a drive in its turn, with the rest of the caller's options.
  claim before Drive.new(chosen) {
    max_errors.get(Drive.new.calls.size) is some(max_error)
      and chosen == Options { ..options, max_error }
  } except [workload]

  claim if succeeds {
    Drive.new.calls.size == max_errors.size and result.size == max_errors.size
  } except [workload]

  // No report leaves out a buffered write.
  claim before Drive.report(drive) { drive.buffer.count() == 0 } except [workload]

  var reports = List<Report>()
  for max_error in max_errors {
    var drive = Drive(Options { ..options, max_error })
    workload(edit drive)
    drive.flush()
    reports.push(drive.report())
  }

  reports
}

// Sets map size against extra reads, in a text table with a row for each report.
pub fn format_reports(reports: [Report]) -> Text { report.format_table(reports) }

fn Drive.checked_address(self, address: Int, page_size: Size) -> u32 fails Problem {
  if not (0 <= address < @options.capacity) { fail :out_of_range(address) }
  if page_size != @options.page_size { fail :wrong_page_size(page_size) }
  u32(address)
}

fn flush_buffer(
  edit buffer: WriteBuffer,
  edit store: Store,
  edit shrinker: Shrinker,
  budget: ByteCount?,
) {
  proved require shrinker.is_in_step(store) and buffer.batch.page_size == store.flash.page_size
  proved require every address in buffer.batch.addresses() { address < store.map.capacity }
  claim shrinker.is_in_step(store) and store.has_shape_of(old store)
  claim buffer.count() == 0 and buffer.batch.page_size == old buffer.batch.page_size
  claim every address: u32 {
    store.stored(address) == ((old buffer.batch).page_for(address) else (old store).stored(address))
  }

  claim if (old buffer).count() > 0 {
    shrinker.has_kept_budget(old shrinker, store.map, budget)
      and shrinker.peak_map_bytes >= max(old shrinker.peak_map_bytes, store.map.bytes)
  } else {
    identical(store, old store)
      and identical(shrinker, old shrinker)
      and identical(buffer, old buffer)
  }

  claim if budget is none { shrinker.rewritten_pages == old shrinker.rewritten_pages }

  // The shrinker hears of every flush's pages.
  claim if (old buffer).count() > 0 { Shrinker.write_flushed called }

  if buffer.count() == 0 { return }

  buffer.drain((edit pages) => shrinker.write_flushed(edit store, edit pages))
  shrinker.finish_flush(edit store, budget)
}

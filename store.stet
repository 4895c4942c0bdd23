// Keeps pages on flash and finds them again. This is where the map's guesses meet the labels.

part proofs/store

import ./device/batch { Batch, PageSize }
import ./device/blocks { Blocks, Victim }
import ./device/counter
import ./device/flash { Flash, Label, Page, PageCount }
import ./map/address_map { AddressMap }
import ./map/offsets { group_size }
import ./order { ascends, has_no_repeats }

pub type Store {
  pub readonly flash: Flash,
  pub readonly map: AddressMap,
  blocks: Blocks,
  moving: Batch,  // This is empty between calls, and kept for its memory.
  pub readonly reads: Int = 0,
  pub readonly extra_reads: Int = 0,
  pub readonly moved_pages: Int = 0,
}
  claim @flash.label_reach == @map.max_miss and @moving.page_size == @flash.page_size
  claim @flash.pages_per_block == @blocks.pages_per_block
    and @flash.fill_levels().size == @blocks.count
  claim @map.capacity < (@blocks.count - 1) * @blocks.pages_per_block and @map.capacity < 1 << 32
  claim leads_home(@flash.pages(), guesses_of(@map))

// The page that the map guesses for an address.
pub spec fn Store.guess(self, address: u32) -> Int? { try guesses_of(@map).get(address) }

// The page that an address is really on.
pub spec fn Store.home(self, address: u32) -> Int? {
  listed_at(@flash.pages(), try @guess(address), address)
}

// What the store holds for an address.
pub spec fn Store.stored(self, address: u32) -> [u8]? {
  stored_in(@flash.pages(), guesses_of(@map), address)
}

// The two have the same sizes and the same `max_miss`.
pub spec fn Store.has_shape_of(self, other: Store) -> Bool {
  @map.capacity == other.map.capacity
    and @map.max_miss == other.map.max_miss
    and @flash.page_size == other.flash.page_size
    and @blocks.count == other.blocks.count
    and @blocks.pages_per_block == other.blocks.pages_per_block
}

// Since `before`, the store has only written and moved pages.
pub spec fn Store.has_only_written(self, before: Store) -> Bool {
  @has_shape_of(before) and @map.has_only_learned(before.map)
}

// Between calls, the blocks' counts agree with the flash and the map.
pub spec fn Store.is_settled(self) -> Bool {
  @moving.count() == 0 and every block in 0..@blocks.count {
    @flash.fill_levels()[block] == @blocks.fill_level(block)
      and @blocks.live_count(block) == @owners().count_of(block)
  }
}

pub fn Store.new(
  take map: AddressMap,
  block_count: Size,
  pages_per_block: PageCount,
  page_size: PageSize,
) -> Store {
  proved require block_count >= 2 and block_count * pages_per_block <= 1 << 32
  proved require map.capacity < (block_count - 1) * pages_per_block
  proved require every address: u32 { map.predictions(address) == [] }
  claim identical(result.map, map) and result.flash.page_size == page_size and result.is_settled()
  claim result.flash.pages_per_block == pages_per_block
    and result.flash.pages().size == block_count * pages_per_block
  claim every address: u32 { result.stored(address) is none }

  Store {
    flash: Flash(block_count, pages_per_block, page_size, label_reach: map.max_miss),
    map,
    blocks: Blocks(block_count, pages_per_block),
    moving: Batch(page_size),
  }
}

// Copies an address's page to `out`, or returns false if it was never written.
pub fn Store.read_into(edit self, address: u32, edit out: [u8]) -> Bool {
  proved require address < @map.capacity and out.size == @flash.page_size
  claim @stored(address) == if result { out } else { none }
  claim @flash.pages() == (old @flash).pages()
    and @flash.fill_levels() == (old @flash).fill_levels()
  claim if @map.max_miss == 0 { @extra_reads == old @extra_reads }
  claim @flash.reads <= old @flash.reads + 2
  claim if not result { @flash.reads == old @flash.reads and out == old out }
  claim @reads == old @reads + Int(result)
  claim @extra_reads == old @extra_reads + Int(@home(address) != @guess(address))
  claim @extra_reads - old @extra_reads == @flash.reads - old @flash.reads - Int(result)

  guess = @map.guess(address) else return false
  counter.add(edit @reads, 1)
  if @fetch(guess, address, edit out) != guess { counter.add(edit @extra_reads, 1) }
  true
}

// Reads the newest page of each of a group's addresses. These don't count as a caller's reads.
pub fn Store.read_group(edit self, index: Size) -> Batch {
  proved require index < @map.groups.size
  claim @flash.pages() == (old @flash).pages()
    and @flash.fill_levels() == (old @flash).fill_levels()
  claim every address in result.addresses() {
    address / group_size == index and address < @map.capacity
  }

  claim result.page_size == @flash.page_size
    and @flash.reads <= old @flash.reads + 2 * result.count()
  claim every address: u32 {
    result.page_for(address) == if address / group_size == index { @stored(address) } else { none }
  }

  first = index * group_size
  var pages = Batch(@flash.page_size), page = List.filled(@flash.page_size, u8(0))
  for address in first..min(first + group_size, @map.capacity) {
    invariant pages.page_size == @flash.page_size and pages.count() <= address - first
    invariant every other: u32 {
      pages.page_for(other) == if first <= other < address { @stored(other) } else { none }
    }

    guess = @map.guess(u32(address)) else continue
    _ = @fetch(guess, u32(address), edit page)
    pages.push(u32(address), page)
  }

  pages
}

// Copies an address's page to `out`, starting from the map's guess, and returns where it was.
inline fn Store.fetch(edit self, guess: u32, address: u32, edit out: [u8]) -> u32 {
  page = @try_page(guess, address, edit out)
  if page != guess and @try_page(page, address, edit out) != page {
    panic("neighboring labels agree")
  }

  page
}

// Reads a page, and returns where its label says that the address is. The contents are only copied
// out if that's this page.
fn Store.try_page(edit self, page: u32, address: u32, edit out: [u8]) -> u32 {
  proved require listed_at(@flash.pages(), page, address) is not none
    and out.size == @flash.page_size
  claim @flash.pages() == (old @flash).pages()
    and @flash.fill_levels() == (old @flash).fill_levels()
  claim @flash.reads == old @flash.reads + 1
  claim listed_at(@flash.pages(), page, address) == Int(result)
  claim listed_at(@flash.pages(), result, address) == Int(result)
  claim if result == page { @flash.pages()[page] is some(held) and out == held.contents }

  proof home_lists_itself(@flash.pages(), @flash.pages_per_block, @flash.label_reach, page, address)
  @flash.read_page(page, (contents, label) => {
    if label.address == address {
      out.copy_from(contents)
      page
    } else {
      label.find(address) else panic("a guess is within a label's reach of its page")
    }
  })
}

// Writes a batch in order of address, with one run for each block that it reaches. Returns the
// addresses in that order.
pub fn Store.write(edit self, edit pages: Batch) -> List<u32> {
  proved require @is_settled() and pages.page_size == @flash.page_size
  proved require every address in pages.addresses() { address < @map.capacity }
  claim @is_settled() and @has_only_written(old self)
  claim every address: u32 {
    @stored(address) == ((old pages).page_for(address) else (old self).stored(address))
  }

  claim every address: u32 { result.has(address) == (old pages).addresses().has(address) }
  claim @map.has_marked(result)

  addresses = pages.sort()
  prove every address in addresses { address < @map.capacity } by {
    prove pages.page_for(address) is not none
  }

  var done = 0
  while done < addresses.size {
    invariant 0 <= done <= addresses.size and @is_settled() and @has_only_written(old self)
    invariant @map.has_marked(addresses[..done])
    invariant every i in 0..done { @stored(addresses[i]) == pages.pages()[i] }
    invariant every address: u32 {
      addresses[..done].has(address) or @stored(address) == (old self).stored(address)
    }

    decreases addresses.size - done

    @open_block_if_full()
    run = addresses[done..].first_items(@blocks.free_pages)
    @write_run(run, pages, done)
    done += run.size
  }

  addresses
}

// Puts a run in the open block, in place of its addresses' older pages.
fn Store.write_run(edit self, run: [u32], pages: Batch, start: Size) {
  proved require @is_settled() and @can_place(run, pages, start)
  claim @is_settled() and @has_only_written(old self) and @map.has_marked(run)
  claim every i, address in run { @stored(address) == pages.pages()[start + i] }
  claim every address: u32 {
    run.has(address) or @stored(address) == (old self).stored(address)
  }

  spec owners = @owners()
  release_all(edit @blocks, @map, run)
  @place(run, pages, start)
  proof counts_move(reassigned(owners, run, no_block), run, no_block, @blocks.open)
  prove @owners() == reassigned(reassigned(owners, run, no_block), run, @blocks.open)
}

// A guess is always in the right block, so counting stale pages takes no flash read.
fn release_all(edit counts: Blocks, map: AddressMap, run: [u32]) {
  spec owners = owners_of(guesses_of(map), old counts.pages_per_block)
  proved require ascends(run) and every address in run { address < owners.size }
  proved require every owner in owners { no_block <= owner < counts.count }
  proved require every block in 0..counts.count {
    counts.live_count(block) == owners.count_of(block)
  }

  claim every block in 0..counts.count {
    counts.fill_level(block) == (old counts).fill_level(block)
      and counts.live_count(block) == reassigned(owners, run, no_block).count_of(block)
  }

  for done, address in run {
    invariant every block in 0..counts.count {
      counts.fill_level(block) == (old counts).fill_level(block)
        and counts.live_count(block) == reassigned(owners, run[..done], no_block).count_of(block)
    }

    proof one_more_moves(owners, run, done, no_block)
    if map.guess(address) is some(guess) { counts.release(guess) }
  }
}

// Leaves the open block with a free page, which may take reclaiming another.
fn Store.open_block_if_full(edit self) {
  proved require @is_settled()
  claim @is_settled() and @has_only_written(old self) and @blocks.free_pages > 0
  claim every address: u32 { @stored(address) == (old self).stored(address) }

  if @blocks.free_pages == 0 and @blocks.open_next() is some(victim) {
    proof some_block_has_a_stale_page(
      @owners(),
      @blocks.count,
      @blocks.open,
      @blocks.pages_per_block,
      victim.live_pages,
    )
    @reclaim(victim)
  }
}

// Programs a run on the open block's next pages, and points the map at them.
fn Store.place(edit self, run: [u32], pages: Batch, start: Size) {
  proved require @can_place(run, pages, start)
  proved require @flash.fill_levels()[@blocks.open] == @blocks.fill_level(@blocks.open)
  claim @has_only_written(old self) and @map.has_marked(run)
  claim every i, address in run { @stored(address) == pages.pages()[start + i] }
  claim every address: u32 {
    run.has(address) or @stored(address) == (old self).stored(address)
  }

  claim @owners() == reassigned((old self).owners(), run, @blocks.open)
  claim @blocks.free_pages == old @blocks.free_pages - run.size
  claim every block in 0..@blocks.count {
    added = if block == @blocks.open { run.size } else { 0 }
    @flash.fill_levels()[block] == (old @flash).fill_levels()[block] + added
      and @blocks.fill_level(block) == (old @blocks).fill_level(block) + added
      and @blocks.live_count(block) == (old @blocks).live_count(block) + added
  }

  first_page = @blocks.allocate(run.size)
  proof run_is_in_block(first_page, run.size, @blocks.open, @blocks.count, @blocks.pages_per_block)
  @map.learn(run, first_page)
  @flash.program(first_page, run, pages, start)
  proof new_run_is_found(
    (old @flash).pages(),
    @flash.pages(),
    guesses_of(old @map),
    guesses_of(@map),
    first_page,
    run,
    pages.pages()[start..start + run.size],
    @blocks.pages_per_block,
    @map.max_miss,
  )
  proof new_run_is_owned(
    guesses_of(old @map),
    guesses_of(@map),
    first_page,
    run,
    @blocks.open,
    @blocks.pages_per_block,
    @map.max_miss,
  )
}

// Moves a block's live pages to the block that was just opened, as one sorted run, and erases it.
// Segments may still point into it, but only for addresses that newer segments hide.
fn Store.reclaim(edit self, victim: Victim) {
  proved require @is_settled_but_for(victim) and victim.live_pages < @blocks.free_pages
  claim @is_settled() and @has_only_written(old self) and @blocks.free_pages > 0
  claim every address: u32 { @stored(address) == (old self).stored(address) }

  // No drive can trip this. It's for `stet test`, which calls `write` with damaged addresses, and
  // would otherwise go on to allocate from a full block.
  if victim.live_pages >= @flash.pages_per_block { panic("there are more pages than addresses") }

  if victim.live_pages > 0 { @move_out(victim) }

  spec before = @flash.pages()
  @flash.erase(victim.block)
  proof erase_loses_nothing(
    before,
    @flash.pages(),
    guesses_of(@map),
    victim.block,
    @blocks.pages_per_block,
    @map.max_miss,
  )
}

fn Store.move_out(edit self, victim: Victim) {
  proved require @is_settled_but_for(victim) and 0 < victim.live_pages < @blocks.free_pages
  claim @is_settled_but_for(Victim { block: victim.block, live_pages: 0 })
  claim @has_only_written(old self) and @blocks.free_pages > 0
  claim every address: u32 { @stored(address) == (old self).stored(address) }

  spec owners = @owners()
  var moving = replace(edit @moving, Batch(@flash.page_size))
  collect_live(edit @flash, @map, victim, edit moving)
  run = moving.sort()
  prove every i, address in run {
    address < owners.size
      and owners[address] == victim.block
      and moving.pages()[i] == @stored(address)
  }

  proof counts_move(owners, run, victim.block, @blocks.open)
  @place(run, moving, 0)
  counter.add(edit @moved_pages, run.size)
  moving.clear()
  @moving = moving
}

// Reads the victim's pages until it has found all of the live ones.
fn collect_live(edit source: Flash, map: AddressMap, victim: Victim, edit found: Batch) {
  spec pages = (old source).pages()
  spec guesses = guesses_of(map)
  spec owners = owners_of(guesses, old source.pages_per_block)
  proved require leads_home(pages, guesses) and map.capacity < 1 << 32
  proved require source.fill_levels().get(victim.block) == source.pages_per_block
  proved require victim.live_pages == owners.count_of(victim.block)
  proved require found.count() == 0 and found.page_size == source.page_size
  claim source.pages() == pages and source.fill_levels() == (old source).fill_levels()
  claim found.count() == victim.live_pages and found.page_size == source.page_size
  claim every address: u32 {
    if found.page_for(address) is some(page) {
      owners.get(address) == victim.block and stored_in(pages, guesses, address) == page
    }
  }

  proof flash.full_block_is_programmed(source, victim.block)
  spec start = victim.block * source.pages_per_block
  var page = victim.block * source.pages_per_block
  while found.count() < victim.live_pages {
    invariant source.pages() == pages and source.fill_levels() == (old source).fill_levels()
    invariant found.page_size == source.page_size and found.count() <= victim.live_pages
    invariant start <= page <= start + source.pages_per_block
    invariant has_homes(found.addresses(), pages, guesses, start, page)
    invariant every i, address in found.addresses() {
      stored_in(pages, guesses, address) == found.pages()[i]
    }

    decreases start + source.pages_per_block - page

    proof more_are_live(
      found.addresses(),
      pages,
      guesses,
      victim.block,
      page,
      source.pages_per_block,
      source.label_reach,
    )
    proof live_page_is_home(pages, guesses, page, source.pages_per_block, source.label_reach)
    source.read_page(u32(page), (contents, label) => {
      if is_live(label, map) { found.push(label.address, contents) }
    })

    page += 1
  }

  proof homes_are_in_block(
    found.addresses(),
    pages,
    guesses,
    victim.block,
    page,
    source.pages_per_block,
    source.label_reach,
  )
}

// The map's guess is always in the newest copy's run, and within reach of its label. A run has no
// address twice, so no stale copy's label lists that page.
fn is_live(label: Label, map: AddressMap) -> Bool {
  proved require label.address < map.capacity

  label.lists_page(map.guess(label.address) else panic("every address on flash is in the map"))
}

// Only the store may change its map, so a compaction passes through here. It moves no page.
pub fn Store.compact_next(edit self) -> Size? {
  claim guesses_of(@map) == guesses_of(old @map)

  @map.compact_next()
}

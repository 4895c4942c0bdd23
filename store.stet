// Keeps pages on flash and finds them again. This is where the map's guesses meet the labels.

part proofs/store

import ./device/batch { Batch, PageSize }
import ./device/blocks { Blocks, Victim }
import ./device/flash { Flash, Label, Page, PageCount }
import ./map/address_map { AddressMap }

pub type Store {
  pub readonly flash: Flash,
  pub readonly map: AddressMap,
  blocks: Blocks,
  moving: Batch,  // This is empty between calls, and kept for its memory.
  pub readonly reads: Int = 0,
  pub readonly extra_reads: Int = 0,
  pub readonly moved_pages: Int = 0,
}
  claim @flash.label_reach == @map.max_error and @moving.page_size == @flash.page_size
  claim @flash.pages_per_block == @blocks.pages_per_block
    and @flash.fill_levels().size == @blocks.count
  claim @map.capacity < (@blocks.count - 1) * @blocks.pages_per_block and @map.capacity < 1 << 32
  claim leads_home(@flash.pages(), guesses_of(@map))

// The page that the map guesses for an address.
pub spec fn Store.guess(self, address: u32) -> Int? { try guesses_of(@map).get(address) }

// The page that an address is really on.
pub spec fn Store.home(self, address: u32) -> Int? {
  listed_at(@flash.pages(), try @guess(address), address)
}

// What the store holds for an address.
pub spec fn Store.stored(self, address: u32) -> [u8]? {
  stored_in(@flash.pages(), guesses_of(@map), address)
}

// Between calls, the blocks' counts agree with the flash and the map.
pub spec fn Store.is_settled(self) -> Bool {
  @moving.count() == 0 and every block in 0..@blocks.count {
    @flash.fill_levels()[block] == @blocks.fill_level(block)
      and @blocks.live_count(block) == @owners().count_of(block)
  }
}

pub fn Store.new(
  take map: AddressMap,
  block_count: Size,
  pages_per_block: PageCount,
  page_size: PageSize,
) -> Store {
  proved require block_count >= 2 and block_count * pages_per_block <= 1 << 32
  proved require map.capacity < (block_count - 1) * pages_per_block
  proved require every address: u32 { map.predictions(address) == [] }
  claim identical(result.map, map) and result.flash.page_size == page_size and result.is_settled()
  claim every address: u32 { result.stored(address) is none }

  Store {
    flash: Flash(block_count, pages_per_block, page_size, label_reach: map.max_error),
    map,
    blocks: Blocks(block_count, pages_per_block),
    moving: Batch(page_size),
  }
}

// Copies an address's page to `out`, or returns false if it was never written.
pub fn Store.read_into(edit self, address: u32, edit out: [u8]) -> Bool {
  proved require address < @map.capacity and out.size == @flash.page_size
  claim @stored(address) == if result { out } else { none }
  claim @flash.pages() == (old @flash).pages()
    and @flash.fill_levels() == (old @flash).fill_levels()
  claim if @map.max_error == 0 { @extra_reads == old @extra_reads }
  claim @flash.reads <= old @flash.reads + 2
  claim if not result { @flash.reads == old @flash.reads and out == old out }
  claim @reads == old @reads + Int(result)
  claim @extra_reads - old @extra_reads == @flash.reads - old @flash.reads - Int(result)

  guess = @map.guess(address) else return false
  @reads += 1
  page = @try_page(guess, address, edit out)
  if page != guess {
    @extra_reads += 1
    if @try_page(page, address, edit out) != page { panic("neighboring labels agree") }
  }

  true
}

// Reads a page, and returns where its label says that the address is. The contents are only copied
// out if that's this page.
fn Store.try_page(edit self, page: u32, address: u32, edit out: [u8]) -> u32 {
  proved require listed_at(@flash.pages(), page, address) is not none
    and out.size == @flash.page_size
  claim @flash.pages() == (old @flash).pages()
    and @flash.fill_levels() == (old @flash).fill_levels()
  claim @flash.reads == old @flash.reads + 1
  claim listed_at(@flash.pages(), page, address) == Int(result)
  claim listed_at(@flash.pages(), result, address) == Int(result)
  claim if result == page { @flash.pages()[page] is some(held) and out == held.contents }

  proof home_lists_itself(@flash.pages(), @flash.pages_per_block, @flash.label_reach, page, address)
  @flash.read_page(page, (contents, label) => {
    if label.address == address {
      out.copy_from(contents)
      page
    } else {
      label.find(address) else panic("a guess is within a label's reach of its page")
    }
  })
}

// Writes a batch in order of address, with one run for each block that it reaches.
pub fn Store.write(edit self, edit pages: Batch) {
  addresses = pages.sort()
  var done = 0
  while done < addresses.size {
    if @blocks.room == 0 and @blocks.open_next() is some(victim) { @reclaim(victim) }

    run = addresses[done..].first_items(@blocks.room)

    // A guess is always in the right block, so counting stale pages takes no flash read.
    for address in run {
      if @map.guess(address) is some(guess) { @blocks.release(guess) }
    }

    first_page = @place(run)
    @flash.program(first_page, run, pages, done)
    done += run.size
  }
}

pub fn Store.compact(edit self) {
  claim guesses_of(@map) == guesses_of(old @map)
  claim every address: u32 { @map.predictions(address).size <= 1 }

  @map.compact()
  prove guesses_of(@map) == guesses_of(old @map)
}

// Chooses pages for a run and points the map at them. Returns the first.
fn Store.place(edit self, run: [u32]) -> u32 {
  require not run.is_empty()

  first_page = @blocks.allocate(run.size)
  @map.learn(run, first_page)
  first_page
}

// Moves a block's live pages to the block that was just opened, as one sorted run, and erases it.
// Segments may still point into it, but only for addresses that newer segments hide.
fn Store.reclaim(edit self, victim: Victim) {
  if victim.live_pages >= @flash.pages_per_block { panic("there are more pages than addresses") }

  var page = victim.block * @flash.pages_per_block
  while @moving.count() < victim.live_pages {
    @flash.read_page(u32(page), (contents, label) => {
      if is_live(label, @map) { @moving.push(label.address, contents) }
    })

    page += 1
  }

  if victim.live_pages > 0 {
    run = @moving.sort()
    first_page = @place(run)
    @flash.program(first_page, run, @moving, 0)
    @moved_pages += run.size
    @moving.clear()
  }

  @flash.erase(victim.block)
}

// The map's guess is always in the newest copy's run, and within reach of its label. A run has no
// address twice, so no stale copy's label lists that page.
fn is_live(label: Label, map: AddressMap) -> Bool {
  label.lists_page(map.guess(label.address) else panic("every address on flash is in the map"))
}

// Why the map's guesses and the flash's labels lead to each address's page.

part of store

// Each address's guess, or none if it was never flushed.
spec fn guesses_of(map: AddressMap) -> [Int?] {
  opaque

  claim result.size == min(map.capacity, 1 << 32)
  claim every address in 0..result.size { result[address] == map.predictions(u32(address)).first() }

  range_list(0, min(map.capacity, 1 << 32)).map(address => map.predictions(u32(address)).first())
}

spec fn has_address(pages: [Page?], number: Int, address: Int) -> Bool {
  0 <= number < pages.size and pages[number] is some(page) and page.address == address
}

// The label beside page `number` lists page `other`.
spec fn lists(pages: [Page?], number: Int, other: Int) -> Bool {
  0 <= number < pages.size and pages[number] is some(page) and page.first <= other <= page.last
}

// Where the label beside page `number` says that an address is.
spec fn listed_at(pages: [Page?], number: Int, address: Int) -> Int? {
  opaque

  claim if result is some(home) {
    lists(pages, number, home) and has_address(pages, home, address)
  }

  claim if result is none {
    every other in 0..pages.size {
      not (lists(pages, number, other) and has_address(pages, other, address))
    }
  }

  range_list(0, pages.size)
    .find_where(other => lists(pages, number, other) and has_address(pages, other, address))
}

spec fn stored_in(pages: [Page?], guesses: [Int?], address: Int) -> [u8]? {
  if not (0 <= address < guesses.size) { return none }
  home = try listed_at(pages, try guesses[address], address)
  (try pages[home]).contents
}

// Every guess is at a page whose label lists the address, and every address on flash has a guess.
spec fn leads_home(pages: [Page?], guesses: [Int?]) -> Bool {
  (every address in 0..guesses.size {
    if guesses[address] is some(guess) { listed_at(pages, guess, address) is not none }
  })
    and every number in 0..pages.size {
      if pages[number] is some(page) {
        page.address < guesses.size and guesses[page.address] is not none
      }
    }
}

const no_block = -1

// The block that each address is in.
spec fn owners_of(guesses: [Int?], pages_per_block: PageCount) -> [Int] {
  guesses.map(guess => if guess is some(page) { page / pages_per_block } else { no_block })
}

spec fn Store.owners(self) -> [Int] { owners_of(guesses_of(@map), @blocks.pages_per_block) }

// The page that a label leads to is near it, in the same block, and the only one with that address.
proof fn home_lists_itself(
  pages: [Page?],
  pages_per_block: PageCount,
  reach: u8,
  number: Int,
  address: Int,
) {
  require flash.labels_agree(pages, pages_per_block, reach)
  claim if listed_at(pages, number, address) is some(home) {
    listed_at(pages, home, address) == home
      and lists(pages, home, number)
      and (home - number).abs() <= reach
      and home / pages_per_block == number / pages_per_block
      and every other in 0..pages.size {
        if lists(pages, number, other) and has_address(pages, other, address) { other == home }
      }
  }
}

// Writing a run

spec fn Store.can_place(self, run: [u32], pages: Batch, start: Size) -> Bool {
  1 <= run.size <= @blocks.free_pages
    and ascends(run)
    and run[run.size - 1] < @map.capacity
    and start + run.size <= pages.count()
    and pages.page_size == @flash.page_size
}

spec fn has_new_guesses(
  before: [Int?],
  after: [Int?],
  first_page: Int,
  run: [u32],
  max_miss: u8,
) -> Bool {
  after.size == before.size
    and (every address in 0..after.size {
      address > u32.max_value() or run.has(u32(address)) or after[address] == before[address]
    })
    and after.size <= 1 << 32
    and every i, address in run {
      address < after.size
        and after[address] is some(guess)
        and (guess - (first_page + i)).abs() <= max_miss
        and first_page <= guess < first_page + run.size
    }
}

proof fn run_is_in_block(
  first_page: Int,
  size: Int,
  block: Int,
  count: Int,
  pages_per_block: PageCount,
) {
  spec start = block * pages_per_block

  require 0 <= block < count,
    size >= 1,
    start <= first_page,
    first_page + size <= start + pages_per_block

  claim first_page + size <= count * pages_per_block
  claim first_page / pages_per_block == block and first_page % pages_per_block == first_page - start
  claim every number in first_page..first_page + size { number / pages_per_block == block }
}

// The run's labels reach as far as `max_miss`, so each new guess lists its address's new page.
proof fn new_run_is_found(
  before: [Page?],
  after: [Page?],
  old_guesses: [Int?],
  guesses: [Int?],
  first_page: Int,
  run: [u32],
  contents: [[u8]],
  pages_per_block: PageCount,
  max_miss: u8,
) {
  require flash.has_new_run(before, after, first_page, run, contents, max_miss)
  require has_new_guesses(old_guesses, guesses, first_page, run, max_miss)
  require flash.labels_agree(after, pages_per_block, max_miss), leads_home(before, old_guesses)
  claim leads_home(after, guesses)
  claim every i, address in run { stored_in(after, guesses, address) == contents[i] }
  claim every address: u32 {
    run.has(address)
      or stored_in(after, guesses, address) == stored_in(before, old_guesses, address)
  }
}

proof fn new_run_is_owned(
  before: [Int?],
  after: [Int?],
  first_page: Int,
  run: [u32],
  block: Int,
  pages_per_block: PageCount,
  max_miss: u8,
) {
  require has_new_guesses(before, after, first_page, run, max_miss)
  require every number in first_page..first_page + run.size { number / pages_per_block == block }
  claim owners_of(after, pages_per_block)
    == reassigned(owners_of(before, pages_per_block), run, block)
}

// Counting live pages

// The owners after a run's addresses have moved to a block.
spec fn reassigned(owners: [Int], run: [u32], block: Int) -> [Int] {
  opaque

  claim result.size == owners.size
  claim every address in 0..owners.size {
    result[address]
      == if address <= u32.max_value() and run.has(u32(address)) { block } else { owners[address] }
  }

  last = run.last() else return owners
  before = reassigned(owners, run[..run.size - 1], block)
  if last < owners.size { before.with_item_at(last, block) } else { before }
}

proof fn one_more_moves(owners: [Int], run: [u32], done: Int, to: Int) {
  require has_no_repeats(run), 0 <= done < run.size, run[done] < owners.size

  spec before = reassigned(owners, run[..done], to)
  spec after = reassigned(owners, run[..done + 1], to)
  claim before.count_of(owners[run[done]]) > 0
  claim every block: Int {
    after.count_of(block)
      == before.count_of(block) - Int(block == owners[run[done]]) + Int(block == to)
  }
}

proof fn counts_move(owners: [Int], run: [u32], from: Int, to: Int) {
  require has_no_repeats(run), every address in run { owners.get(address) == from }
  decreases run.size
  claim every block: Int {
    reassigned(owners, run, to).count_of(block)
      == owners.count_of(block)
        - (if block == from { run.size } else { 0 })
        + if block == to { run.size } else { 0 }
  }

  if run.size > 0 { counts_move(owners, run[..run.size - 1], from, to) }
}

// There are fewer addresses than pages outside the reserve, so the emptiest block isn't full.
proof fn some_block_has_a_stale_page(
  owners: [Int],
  count: Size,
  reserve: Size,
  pages_per_block: PageCount,
  least: Size,
) {
  require reserve < count, owners.size < (count - 1) * pages_per_block
  require every block in 0..count { block == reserve or least <= owners.count_of(block) }
  claim least < pages_per_block

  full_blocks_add_up(owners, count, reserve, least)
}

spec fn count_below(owners: [Int], end: Int) -> Int { owners.count(owner => 0 <= owner < end) }

proof fn full_blocks_add_up(owners: [Int], end: Size, reserve: Size, least: Size) {
  require every block in 0..end { block == reserve or least <= owners.count_of(block) }
  decreases end
  claim count_below(owners, end) >= (end - Int(reserve < end)) * least

  if end > 0 { full_blocks_add_up(owners, end - 1, reserve, least) }
}

// Reclaiming a block

// The victim has become the reserve, but is still full, and its live pages are no longer counted.
spec fn Store.is_settled_but_for(self, victim: Victim) -> Bool {
  @moving.count() == 0 and victim.block == @blocks.reserve and every block in 0..@blocks.count {
    if block == victim.block {
      @flash.fill_levels()[block] == @blocks.pages_per_block
        and victim.live_pages == @owners().count_of(block)
    } else {
      @flash.fill_levels()[block] == @blocks.fill_level(block)
        and @blocks.live_count(block) == @owners().count_of(block)
    }
  }
}

spec fn home_in(pages: [Page?], guesses: [Int?], address: Int) -> Int? {
  listed_at(pages, try try guesses.get(address), address)
}

// These are the addresses that are on the pages from `start` up to `end`.
spec fn has_homes(addresses: [u32], pages: [Page?], guesses: [Int?], start: Int, end: Int) -> Bool {
  has_no_repeats(addresses) and every address: u32 {
    addresses.has(address)
      == (home_in(pages, guesses, address) is some(home) and start <= home < end)
  }
}

proof fn owner_has_home(
  pages: [Page?],
  guesses: [Int?],
  block: Int,
  pages_per_block: PageCount,
  reach: u8,
) {
  require flash.labels_agree(pages, pages_per_block, reach), leads_home(pages, guesses), block >= 0

  spec start = block * pages_per_block
  claim every address in 0..guesses.size {
    (owners_of(guesses, pages_per_block)[address] == block)
      == (home_in(pages, guesses, address) is some(home)
        and start <= home < start + pages_per_block)
  }
}

proof fn homes_are_in_block(
  found: [u32],
  pages: [Page?],
  guesses: [Int?],
  block: Int,
  end: Int,
  pages_per_block: PageCount,
  reach: u8,
) {
  spec start = block * pages_per_block

  require flash.labels_agree(pages, pages_per_block, reach), leads_home(pages, guesses), block >= 0
  require has_homes(found, pages, guesses, start, end), end <= start + pages_per_block

  claim every address in found { owners_of(guesses, pages_per_block).get(address) == block }
}

// If some live pages haven't been found, the search hasn't reached the end of the block.
proof fn more_are_live(
  found: [u32],
  pages: [Page?],
  guesses: [Int?],
  block: Size,
  end: Int,
  pages_per_block: PageCount,
  reach: u8,
) {
  spec start = block * pages_per_block
  spec owners = owners_of(guesses, pages_per_block)

  require flash.labels_agree(pages, pages_per_block, reach),
    leads_home(pages, guesses),
    guesses.size <= 1 << 32
  require has_homes(found, pages, guesses, start, end), end <= start + pages_per_block
  require found.size < owners.count_of(block)

  claim end < start + pages_per_block

  owner_has_home(pages, guesses, block, pages_per_block, reach)
  counts_move(owners, found, block, no_block)
}

// A page's label lists its address's guess exactly when the page is that address's newest.
proof fn live_page_is_home(
  pages: [Page?],
  guesses: [Int?],
  number: Int,
  pages_per_block: PageCount,
  reach: u8,
) {
  require flash.labels_agree(pages, pages_per_block, reach),
    leads_home(pages, guesses),
    0 <= number < pages.size
  claim if pages[number] is some(page) {
    page.address < guesses.size
      and guesses[page.address] is some(guess)
      and (page.first <= guess <= page.last) == (home_in(pages, guesses, page.address) == number)
  }
}

proof fn erase_loses_nothing(
  before: [Page?],
  after: [Page?],
  guesses: [Int?],
  block: Size,
  pages_per_block: PageCount,
  reach: u8,
) {
  require flash.has_erased(before, after, block, pages_per_block), leads_home(before, guesses)
  require flash.labels_agree(before, pages_per_block, reach),
    flash.labels_agree(after, pages_per_block, reach)
  require owners_of(guesses, pages_per_block).count_of(block) == 0
  claim leads_home(after, guesses)
  claim every address: u32 {
    stored_in(after, guesses, address) == stored_in(before, guesses, address)
  }

  prove every address in 0..guesses.size {
    if guesses[address] is some(guess) {
      listed_at(after, guess, address) == listed_at(before, guess, address)
        and listed_at(before, guess, address) is some(home)
        and after[home] == before[home]
    }
  } by {
    if guesses[address] is some(guess) and listed_at(before, guess, address) is some(home) {
      prove owners_of(guesses, pages_per_block)[address] != block
    }
  }
}

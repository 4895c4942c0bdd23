// Why the map's guesses and the flash's labels lead to each address's page.

part of store

// Each address's guess, or none if it was never flushed.
spec fn guesses_of(map: AddressMap) -> [Int?] {
  opaque

  claim result.size == min(map.capacity, 1 << 32)
  claim every address in 0..result.size { result[address] == map.predictions(u32(address)).first() }

  range_list(0, min(map.capacity, 1 << 32)).map(address => map.predictions(u32(address)).first())
}

spec fn has_address(pages: [Page?], number: Int, address: Int) -> Bool {
  0 <= number < pages.size and pages[number] is some(page) and page.address == address
}

// The label beside page `number` lists page `other`.
spec fn lists(pages: [Page?], number: Int, other: Int) -> Bool {
  0 <= number < pages.size and pages[number] is some(page) and page.first <= other <= page.last
}

// Where the label beside page `number` says that an address is.
spec fn listed_at(pages: [Page?], number: Int, address: Int) -> Int? {
  opaque

  claim if result is some(home) {
    lists(pages, number, home) and has_address(pages, home, address)
  }

  claim if result is none {
    every other in 0..pages.size {
      not (lists(pages, number, other) and has_address(pages, other, address))
    }
  }

  range_list(0, pages.size)
    .find_where(other => lists(pages, number, other) and has_address(pages, other, address))
}

spec fn stored_in(pages: [Page?], guesses: [Int?], address: Int) -> [u8]? {
  if not (0 <= address < guesses.size) { return none }
  home = try listed_at(pages, try guesses[address], address)
  (try pages[home]).contents
}

// Every guess is at a page whose label lists the address, and every address on flash has a guess.
spec fn leads_home(pages: [Page?], guesses: [Int?]) -> Bool {
  (every address in 0..guesses.size {
    if guesses[address] is some(guess) { listed_at(pages, guess, address) is not none }
  })
    and every number in 0..pages.size {
      if pages[number] is some(page) {
        page.address < guesses.size and guesses[page.address] is not none
      }
    }
}

const no_block = -1

// The block that each address is in.
spec fn owners_of(guesses: [Int?], pages_per_block: PageCount) -> [Int] {
  guesses.map(guess => if guess is some(page) { page / pages_per_block } else { no_block })
}

spec fn Store.owners(self) -> [Int] { owners_of(guesses_of(@map), @blocks.pages_per_block) }

// A label has no address twice, so a page that it lists with an address is the one that it finds.
proof fn only_one_is_listed(
  pages: [Page?],
  pages_per_block: PageCount,
  reach: u8,
  number: Int,
  home: Int,
  address: Int,
) {
  require flash.labels_agree(pages, pages_per_block, reach)
  require lists(pages, number, home), has_address(pages, home, address)
  claim listed_at(pages, number, address) == home
}

proof fn home_lists_itself(
  pages: [Page?],
  pages_per_block: PageCount,
  reach: u8,
  number: Int,
  address: Int,
) {
  require flash.labels_agree(pages, pages_per_block, reach)
  claim if listed_at(pages, number, address) is some(home) {
    listed_at(pages, home, address) == home
      and lists(pages, home, number)
      and (home - number).abs() <= reach
      and home / pages_per_block == number / pages_per_block
      and every other in 0..pages.size {
        if lists(pages, number, other) and has_address(pages, other, address) { other == home }
      }
  }

  if listed_at(pages, number, address) is some(home) {
    only_one_is_listed(pages, pages_per_block, reach, home, home, address)
  }
}

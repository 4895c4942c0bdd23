// Simulated flash. A block's pages are programmed once, in order, and erased together.
//
// Pages are programmed in runs, and a run stays inside one block. Beside each page is a label,
// which lists its own address and those of up to `label_reach` pages on either side in its run. A
// label never looks past its run, where there could be a stale copy of an address.

import ./batch { PageSize }

// Neighboring labels mostly repeat each other, so the simulation stores each address once, and a
// label as how far it extends. Either way, a label can only be seen by reading its page.
data Tag { address: u32, before: u8, after: u8 }

// A block takes no memory until it's programmed.
data Block { tags: List<Tag> = [], contents: List<u8> = [] }

pub type PageCount = Int where 1 <= it < 1 << 32

pub type Flash {
  page_size: PageSize,
  pub readonly pages_per_block: PageCount,
  label_reach: u8,
  blocks: List<Block>,
  pub readonly reads: Int = 0,
  pub readonly writes: Int = 0,
  pub readonly erases: Int = 0,
}

// `neighbors` describes the pages from `first_page` on, including the one that was read.
pub type Label { pub readonly address: u32, first_page: Int, neighbors: [Tag] }

pub fn Flash.new(
  block_count: Size,
  pages_per_block: PageCount,
  page_size: PageSize,
  label_reach: u8,
) -> Flash {
  Flash { page_size, pages_per_block, label_reach, blocks: List.filled(block_count, Block {}) }
}

// Writes a run that starts at `first_page`, which has to be its block's next erased page.
// `add_contents(i, out)` appends the page for `addresses[i]`.
pub fn Flash.program(
  edit self,
  first_page: u32,
  addresses: [u32],
  add_contents: fn(Size, edit List<u8>),
) {
  edit block = @blocks[first_page / @pages_per_block]
  if first_page % @pages_per_block != block.tags.size { panic("pages are programmed in order") }
  if block.tags.size + addresses.size > @pages_per_block { panic("a run fits its block") }

  for i, address in addresses {
    before = u8(min(i, @label_reach))
    after = u8(min(addresses.size - 1 - i, @label_reach))
    block.tags.push(Tag { address, before, after })
  }

  block.contents.reserve(addresses.size * @page_size)
  for i in 0..addresses.size { add_contents(i, edit block.contents) }
  if block.contents.size != block.tags.size * @page_size { panic("whole pages are programmed") }
  @writes += addresses.size
}

// Makes one flash read, and lends the page's contents and label to `use`.
pub inline fn Flash.read_page<R: Owned>(edit self, page: u32, use: fn([u8], Label) -> R) -> R {
  @reads += 1
  block = @blocks[page / @pages_per_block]
  at = page % @pages_per_block
  tag = block.tags.get(at) else panic("an erased page is never read")
  label = Label {
    address: tag.address,
    first_page: Int(page) - tag.before,
    neighbors: block.tags[at - tag.before..at + tag.after + 1],
  }

  use(block.contents.chunk(at, @page_size), label)
}

pub fn Flash.erase(edit self, block: Size) {
  @blocks[block].tags.clear()
  @blocks[block].contents.clear()
  @erases += 1
}

// The bytes that a label would take beside a real page: its addresses, and a count for each side.
pub fn Flash.label_size(self) -> Int { (2 * Int(@label_reach) + 1) * 4 + 2 }

// The page that holds this address, if the label lists it.
pub fn Label.find(self, address: u32) -> u32? {
  u32(@first_page + try @neighbors.find_where(tag => tag.address == address))
}

pub fn Label.lists_page(self, page: u32) -> Bool { 0 <= page - @first_page < @neighbors.size }

// Simulated flash. A block's pages are programmed once, in order, and erased together.
//
// Pages are programmed in runs, and a run stays inside one block. Beside each page is a label,
// which lists its own address and those of up to `label_reach` pages on either side in its run. A
// label never looks past its run, where there could be a stale copy of an address.

part proofs/flash

import ./batch { Batch, PageSize }
import ./counter
import ../order { ascends }

// Neighboring labels mostly repeat each other, so the simulation stores each address once, and a
// label as how far it extends. Either way, a label can only be seen by reading its page.
data Tag { address: u32, before: u8, after: u8 }

// A block's pages take no memory until they're programmed.
data Block { tags: List<Tag> = [], contents: List<u8> = [] }

// Beside a real page, a label would hold its addresses, and a one-byte count for each side.
const address_size = 4
const counts_size = 2

// This label lists only its own page.
pub const min_label_size = address_size + counts_size

pub type PageCount = Int where 1 <= it < 1 << 32

pub type Flash {
  pub readonly page_size: PageSize,
  pub readonly pages_per_block: PageCount,
  pub readonly label_reach: u8,
  blocks: List<Block>,
  pub readonly reads: Int = 0,
  pub readonly writes: Int = 0,
  pub readonly erases: Int = 0,
}
  claim @blocks.size * @pages_per_block <= 1 << 32
  claim every block in @blocks { is_whole(block, @pages_per_block, @page_size) }
  claim labels_agree(
    pages_of(@blocks, @pages_per_block, @page_size),
    @pages_per_block,
    @label_reach,
  )

// A programmed page. Its label lists the pages from `first` through `last`.
pub spec data Page { address: u32, contents: [u8], first: Int, last: Int }

// Every page by its number, or none if it's erased.
pub spec fn Flash.pages(self) -> [Page?] { pages_of(@blocks, @pages_per_block, @page_size) }

// How many of each block's pages are programmed.
pub spec fn Flash.fill_levels(self) -> [Int] { @blocks.map(block => Int(block.tags.size)) }

// A label lists its own page, and only near ones in the same block that list it too. It doesn't
// list any address twice.
pub spec fn labels_agree(pages: [Page?], pages_per_block: PageCount, reach: u8) -> Bool {
  every number in 0..pages.size {
    if pages[number] is some(page) {
      max(0, number - reach)
          <= page.first
          <= number
          <= page.last
          <= min(number + reach, pages.size - 1)
        and (every other in page.first..page.last + 1 {
          other / pages_per_block == number / pages_per_block
            and pages[other] is some(neighbor)
            and neighbor.first <= number <= neighbor.last
        })
        and every j in page.first..page.last + 1 {
          every i in page.first..j {
            pages[i] is some(a) and pages[j] is some(b) and a.address < b.address
          }
        }
    }
  }
}

// `after` is `before` with a run programmed on the erased pages from `first_page` on.
pub spec fn has_new_run(
  before: [Page?],
  after: [Page?],
  first_page: Int,
  run: [u32],
  contents: [[u8]],
  reach: u8,
) -> Bool {
  end = first_page + run.size
  after.size == before.size
    and contents.size == run.size
    and 0 <= first_page
    and end <= after.size
    and every number in 0..after.size {
      if first_page <= number < end {
        before[number] is none
          and after[number] == Page {
            address: run[number - first_page],
            contents: contents[number - first_page],
            first: max(first_page, number - reach),
            last: min(end - 1, number + reach),
          }
      } else {
        after[number] == before[number]
      }
    }
}

// `after` is `before` with one block erased.
pub spec fn has_erased(
  before: [Page?],
  after: [Page?],
  block: Int,
  pages_per_block: PageCount,
) -> Bool {
  after.size == before.size and every number in 0..after.size {
    after[number] == if number / pages_per_block == block { none } else { before[number] }
  }
}

// `neighbors` describes the pages from `first_page` on, including the one that was read.
pub type Label { pub readonly address: u32, first_page: Int, neighbors: [Tag] }

pub fn Flash.new(
  block_count: Size,
  pages_per_block: PageCount,
  page_size: PageSize,
  label_reach: u8,
) -> Flash {
  proved require block_count * pages_per_block <= 1 << 32
  claim result.pages_per_block == pages_per_block and result.page_size == page_size
  claim result.label_reach == label_reach and result.reads == 0
  claim result.fill_levels().size == block_count
    and every level in result.fill_levels() { level == 0 }
  claim every page in result.pages() { page is none }

  Flash { page_size, pages_per_block, label_reach, blocks: List.filled(block_count, Block {}) }
}

// Writes a run that starts at `first_page`, which has to be its block's next erased page.
// The pages come from the batch, starting at position `start`.
pub fn Flash.program(edit self, first_page: u32, run: [u32], pages: Batch, start: Size) {
  spec index = first_page / old @pages_per_block
  proved require ascends(run)
    and start + run.size <= pages.count()
    and pages.page_size == @page_size
  proved require index < @fill_levels().size
    and first_page % @pages_per_block == @fill_levels()[index]
  proved require @fill_levels()[index] + run.size <= @pages_per_block
  claim has_new_run(
    (old self).pages(),
    @pages(),
    first_page,
    run,
    pages.pages()[start..start + run.size],
    @label_reach,
  )
  claim @fill_levels()
    == (old self).fill_levels().with_item_at(index, (old self).fill_levels()[index] + run.size)

  edit block = @blocks[first_page / @pages_per_block]
  block.add_tags(run, @label_reach)
  block.add_contents(pages, start, run.size)
  proof run_is_programmed(
    old @blocks,
    @blocks,
    @pages_per_block,
    @page_size,
    first_page,
    run,
    pages.pages()[start..start + run.size],
    @label_reach,
  )
  counter.add(edit @writes, run.size)
}

fn Block.add_tags(edit self, run: [u32], reach: u8) {
  claim has_new_tags(old @tags, @tags, run, reach) and @contents == old @contents

  for i, address in run {
    before = u8(min(i, reach))
    after = u8(min(run.size - 1 - i, reach))
    @tags.push(Tag { address, before, after })
  }
}

fn Block.add_contents(edit self, pages: Batch, start: Size, count: Size) {
  spec used = old @contents.size / pages.page_size
  proved require start + count <= pages.count() and @contents.size == used * pages.page_size
  claim has_new_contents(
    old @contents,
    @contents,
    used,
    pages.pages()[start..start + count],
    pages.page_size,
  )
  claim @tags == old @tags

  @contents.reserve(count * pages.page_size)
  for i in 0..count {
    invariant has_new_contents(
      old @contents,
      @contents,
      used,
      pages.pages()[start..start + i],
      pages.page_size,
    )

    page = pages.page(start + i)
    @contents.extend(page)
  }
}

// Makes one flash read, and lends the page's contents and label to `use`.
pub inline fn Flash.read_page<R: Owned>(edit self, page: u32, use: fn([u8], Label) -> R) -> R {
  proved require page < @pages().size and @pages()[page] is not none

  counter.add(edit @reads, 1)
  use(@contents_at(page), @label_at(page))
}

inline fn Flash.contents_at(self, page: u32) -> [u8] {
  proved require page < @pages().size and @pages()[page] is not none
  claim @pages()[page] is some(held) and result == held.contents and result.size == @page_size

  block = @blocks[page / @pages_per_block]
  proof batch.page_is_inside(block.contents, block.tags.size, page % @pages_per_block, @page_size)
  block.contents.chunk(page % @pages_per_block, @page_size)
}

inline fn Flash.label_at(self, page: u32) -> Label {
  proved require page < @pages().size and @pages()[page] is not none
  claim result.is_label_of(@pages(), page)

  block = @blocks[page / @pages_per_block]
  at = page % @pages_per_block
  tag = block.tags.get(at) else panic("an erased page is never read")
  Label {
    address: tag.address,
    first_page: Int(page) - tag.before,
    neighbors: block.tags[at - tag.before..at + tag.after + 1],
  }
}

pub fn Flash.erase(edit self, block: Size) {
  proved require block < @fill_levels().size
  claim has_erased((old self).pages(), @pages(), block, @pages_per_block)
  claim @fill_levels() == (old self).fill_levels().with_item_at(block, 0)

  @blocks[block].tags.clear()
  @blocks[block].contents.clear()
  counter.add(edit @erases, 1)
}

pub fn Flash.label_size(self) -> Int { label_size_at(@label_reach, @pages_per_block) }

// The bytes that a label would take beside a real page. It lists only pages of its own block,
// however far it could reach.
fn label_size_at(reach: u8, pages_per_block: PageCount) -> Int {
  min(2 * Int(reach) + 1, pages_per_block) * address_size + counts_size
}

// The farthest reach, up to the one that's wanted, whose label takes at most `room` bytes.
pub fn reach_that_fits(wanted: u8, pages_per_block: PageCount, room: Int) -> u8 {
  require room >= min_label_size

  if label_size_at(wanted, pages_per_block) <= room { return wanted }
  u8((room - min_label_size) / (2 * address_size))
}

// This is the label that's beside a page.
pub spec fn Label.is_label_of(self, pages: [Page?], number: Int) -> Bool {
  0 <= number < pages.size <= 1 << 32
    and pages[number] is some(page)
    and @address == page.address
    and @first_page == page.first
    and @neighbors.size == page.last + 1 - page.first
    and 0 <= page.first
    and page.last < pages.size
    and every other in page.first..page.last + 1 {
      pages[other] is some(neighbor) and neighbor.address == @neighbors[other - page.first].address
    }
}

// The page that holds this address, if the label lists it.
pub fn Label.find(self, address: u32) -> u32? {
  u32(@first_page + try @neighbors.find_where(tag => tag.address == address))
}

pub fn Label.lists_page(self, page: u32) -> Bool { 0 <= page - @first_page < @neighbors.size }

// Decides where the next run goes, and which block to reclaim when the flash is used up.
//
// One erased block is always held in reserve. To reclaim a block, its live pages are moved into the
// reserve, where they're sure to fit, and it becomes the reserve in turn.

import ./flash { PageCount }

// `live` is a tree of minimums. Block b's count of live pages is at `count + b`, and each node i
// below `count` holds the lesser of nodes 2i and 2i + 1.
pub type Blocks {
  count: Size,
  pages_per_block: PageCount,
  live: List<u32>,
  open: Size,
  pub readonly room: Size,
  first_unused: Size,
  reserve: Size,
}

pub data Victim { block: Size, live_pages: Size }

// This count keeps the reserve from being chosen as the emptiest block.
const reserve_mark = u32.max_value()

// How many blocks a drive needs. Those outside the reserve have more pages than the drive has
// addresses, so once they're all used, one of them has a stale page to reclaim.
pub fn blocks_needed(capacity: PageCount, pages_per_block: PageCount, spare_percent: u16) -> Size {
  claim (result - 1) * pages_per_block > capacity

  (capacity + capacity * spare_percent / 100) / pages_per_block + 2
}

pub fn Blocks.new(count: Size, pages_per_block: PageCount) -> Blocks {
  require count >= 2

  var blocks = Blocks {
    count,
    pages_per_block,
    live: List.filled(2 * count, u32(0)),
    open: 0,
    room: pages_per_block,
    first_unused: 1,
    reserve: count - 1,
  }

  blocks.set_live(count - 1, reserve_mark)
  blocks
}

// Takes pages from the open block, and returns the first of them.
pub fn Blocks.allocate(edit self, pages: Size) -> u32 {
  require 1 <= pages <= @room

  first_page = u32((@open + 1) * @pages_per_block - @room)
  @room -= pages
  @set_live(@open, u32(@live_pages(@open) + pages))
  first_page
}

// Notes that a page has gone stale. Any page in the same block will do to say which.
pub fn Blocks.release(edit self, near_page: u32) {
  block = near_page / @pages_per_block
  @set_live(block, @live_pages(block) - 1)
}

// Opens an erased block. If that had to be the reserve, it returns the block with the fewest live
// pages, and the caller has to move those out and erase it.
pub fn Blocks.open_next(edit self) -> Victim? {
  require @room == 0

  @room = @pages_per_block
  if @first_unused < @count - 1 {
    @open = @first_unused
    @first_unused += 1
    return none
  }

  block = @emptiest()
  victim = Victim { block, live_pages: @live_pages(block) }
  (@open, @reserve) = (@reserve, block)
  @set_live(@open, 0)
  @set_live(@reserve, reserve_mark)
  victim
}

fn Blocks.live_pages(self, block: Size) -> u32 { @live[@count + block] }

fn Blocks.set_live(edit self, block: Size, pages: u32) {
  var node = @count + block
  @live[node] = pages
  while node > 1 {
    node /= 2
    least = min(@live[2 * node], @live[2 * node + 1])
    if @live[node] == least { break }
    @live[node] = least
  }
}

fn Blocks.emptiest(self) -> Size {
  var node = 1
  while node < @count { node = 2 * node + Int(@live[2 * node] != @live[node]) }
  node - @count
}

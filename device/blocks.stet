// Decides where the next run goes, and which block to reclaim when the flash is used up.
//
// One erased block is always held in reserve. To reclaim a block, its live pages are moved into the
// reserve, where they're sure to fit, and it becomes the reserve in turn.

import ./flash { PageCount }

// `live` is a tree of minimums. Block b's count of live pages is at `count + b`, and each node i
// below `count` holds the lesser of nodes 2i and 2i + 1.
pub type Blocks {
  pub readonly count: Size,
  pub readonly pages_per_block: PageCount,
  live: List<u32>,
  pub readonly open: Size,
  pub readonly free_pages: Size,  // Those of the open block.
  first_unused: Size,
  pub readonly reserve: Size,
}
  claim @count >= 2 and @count * @pages_per_block <= 1 << 32 and @live.size == 2 * @count
  claim @open < @count
    and @reserve < @count
    and @open != @reserve
    and @free_pages <= @pages_per_block
  claim @first_unused == @count - 1 or (@open < @first_unused < @count and @reserve == @count - 1)
  claim is_min_tree(@live) and @live[@count + @reserve] == reserve_mark
  claim every block in 0..@count {
    block == @reserve or @live[@count + block] <= @fill_level(block)
  }

spec fn is_min_tree(live: [u32]) -> Bool {
  every node in 1..live.size / 2 { live[node] == min(live[2 * node], live[2 * node + 1]) }
}

// How many of a block's pages have been handed out since it was last erased.
pub spec fn Blocks.fill_level(self, block: Int) -> Int {
  if block == @open {
    @pages_per_block - @free_pages
  } else if block == @reserve or @first_unused <= block < @count - 1 {
    0
  } else {
    @pages_per_block
  }
}

// How many of a block's pages are counted as live.
pub spec fn Blocks.live_count(self, block: Int) -> Int {
  if block == @reserve or not (0 <= block < @count) { 0 } else { @live[@count + block] }
}

pub data Victim { block: Size, live_pages: Size }

// This count keeps the reserve from being chosen as the emptiest block.
const reserve_mark = u32.max_value()

// How many blocks a drive needs. Those outside the reserve have more pages than the drive has
// addresses, so once they're all used, one of them has a stale page to reclaim.
pub fn blocks_needed(capacity: PageCount, pages_per_block: PageCount, spare_percent: u16) -> Size {
  claim (result - 1) * pages_per_block > capacity and result >= 2

  (capacity + capacity * spare_percent / 100) / pages_per_block + 2
}

pub fn Blocks.new(count: Size, pages_per_block: PageCount) -> Blocks {
  require count >= 2
  proved require count * pages_per_block <= 1 << 32
  claim result.count == count and result.pages_per_block == pages_per_block
  claim every block in 0..count {
    result.fill_level(block) == 0 and result.live_count(block) == 0
  }

  var live = List.filled(2 * count, u32(0))
  set_live(edit live, count - 1, reserve_mark)
  Blocks {
    count,
    pages_per_block,
    live,
    open: 0,
    free_pages: pages_per_block,
    first_unused: 1,
    reserve: count - 1,
  }
}

// Takes pages from the open block, and returns the first of them.
pub fn Blocks.allocate(edit self, pages: Size) -> u32 {
  require 1 <= pages <= @free_pages
  claim result == @open * @pages_per_block + (old self).fill_level(@open)
    and @free_pages == old @free_pages - pages
  claim every block in 0..@count {
    added = if block == @open { pages } else { 0 }
    @fill_level(block) == (old self).fill_level(block) + added
      and @live_count(block) == (old self).live_count(block) + added
  }

  first_page = u32((@open + 1) * @pages_per_block - @free_pages)
  live_pages = u32(@live_pages(@open) + pages)
  @free_pages -= pages
  set_live(edit @live, @open, live_pages)
  first_page
}

// Notes that a page has gone stale. Any page in the same block will do to say which.
pub fn Blocks.release(edit self, near_page: u32) {
  proved require @live_count(near_page / @pages_per_block) > 0
  claim every block in 0..@count {
    @fill_level(block) == (old self).fill_level(block)
      and @live_count(block)
        == (old self).live_count(block) - Int(block == near_page / @pages_per_block)
  }

  block = near_page / @pages_per_block
  set_live(edit @live, block, @live_pages(block) - 1)
}

// Opens an erased block. If that had to be the reserve, it returns the block with the fewest live
// pages, and the caller has to move those out and erase it.
pub fn Blocks.open_next(edit self) -> Victim? {
  require @free_pages == 0
  claim @free_pages == @pages_per_block and (old self).fill_level(@open) == 0
  claim every block in 0..@count {
    if result is some(victim) and block == victim.block {
      block == @reserve and (old self).fill_level(block) == @pages_per_block
    } else {
      @fill_level(block) == (old self).fill_level(block)
        and @live_count(block) == (old self).live_count(block)
    }
  }

  claim if result is some(victim) {
    victim.block == @reserve
      and victim.live_pages == (old self).live_count(victim.block)
      and every block in 0..@count {
        block == @open or victim.live_pages <= (old self).live_count(block)
      }
  }

  if @first_unused < @count - 1 {
    (@open, @free_pages) = (@first_unused, @pages_per_block)
    @first_unused += 1
    return none
  }

  block = @emptiest()
  victim = Victim { block, live_pages: @live_pages(block) }
  (@open, @free_pages, @reserve) = (@reserve, @pages_per_block, block)
  set_live(edit @live, @open, 0)
  set_live(edit @live, @reserve, reserve_mark)
  victim
}

fn Blocks.live_pages(self, block: Size) -> u32 { @live[@count + block] }

fn set_live(edit live: [u32], block: Size, pages: u32) {
  spec count = old live.size / 2
  proved require is_min_tree(live) and live.size == 2 * count and block < count
  claim is_min_tree(live)
  claim every leaf in count..live.size {
    live[leaf] == if leaf == count + block { pages } else { (old live)[leaf] }
  }

  var node = live.size / 2 + block
  live[node] = pages
  while node > 1 {
    invariant every other in 1..count {
      other == node / 2 or live[other] == min(live[2 * other], live[2 * other + 1])
    }

    decreases node

    node /= 2
    least = min(live[2 * node], live[2 * node + 1])
    if live[node] == least { break }
    live[node] = least
  }
}

fn Blocks.emptiest(self) -> Size {
  claim result < @count
    and every block in 0..@count { @live[@count + result] <= @live[@count + block] }

  prove every other in 1..@live.size { @live[1] <= @live[other] }
  var node = 1
  while node < @count {
    // It follows the root's value down to a leaf.
    invariant 1 <= node < 2 * @count and @live[node] == @live[1]
    decreases 2 * @count - node

    node = 2 * node + Int(@live[2 * node] != @live[node])
  }

  node - @count
}

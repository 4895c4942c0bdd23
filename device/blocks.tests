import random

test blocks_needed {
  1, 1, 0       => 3
  1, 256, 0     => 2
  1024, 256, 0  => 6
  1024, 256, 25 => 7
}

test "pages are handed out in order, until only the reserve is left" {
  var blocks = Blocks(3, 4)
  expect blocks.allocate(3) == 0 and blocks.allocate(1) == 3
  expect blocks.open_next() is none
  expect blocks.allocate(4) == 4

  blocks.release(6)
  expect blocks.open_next() == Victim { block: 1, live_pages: 3 }
  expect blocks.allocate(4) == 8
}

test "the victim is always a used block with the fewest live pages" (seed: Int) {
  var rng = random.new(seed), live = Map<Int, Int>()
  count = 2 + rng.below(12)
  var blocks = Blocks(count, 8)
  for _ in 0..40 {
    filled = Int(blocks.allocate(8)) / 8
    expect not live.has(filled)
    live[filled] = 8

    for _ in 0..rng.below(16) {
      page = rng.below(count * 8)
      if edit live.get(page / 8) is some(pages) and pages > 0 {
        pages -= 1
        blocks.release(u32(page))
      }
    }

    next = blocks.open_next()
    expect (next is not none) == (live.size == count - 1)
    if next is some(victim) {
      expect live.values().min() == victim.live_pages
      expect live.swap_remove(victim.block) == victim.live_pages
    }
  }
}

// How the blocks' tags and contents make up numbered pages.

part of flash

spec fn is_whole(block: Block, pages_per_block: PageCount, page_size: PageSize) -> Bool {
  block.tags.size <= pages_per_block
    and block.contents.size == block.tags.size * page_size
    and every at, tag in block.tags { tag.before <= at and at + tag.after < block.tags.size }
}

spec fn page_of(block: Block, at: Int, number: Int, page_size: PageSize) -> Page? {
  tag = try block.tags.get(at)
  Page {
    address: tag.address,
    contents: batch.page_in(block.contents, at, page_size),
    first: number - tag.before,
    last: number + tag.after,
  }
}

spec fn pages_of(blocks: [Block], pages_per_block: PageCount, page_size: PageSize) -> [Page?] {
  opaque

  claim result.size == blocks.size * pages_per_block
  claim every number in 0..result.size {
    0 <= number / pages_per_block < blocks.size
      and result[number]
        == page_of(blocks[number / pages_per_block], number % pages_per_block, number, page_size)
  }

  range_list(0, blocks.size * pages_per_block).map(number => {
    page_of(try blocks.get(number / pages_per_block), number % pages_per_block, number, page_size)
  })
}

spec fn has_new_tags(before: [Tag], after: [Tag], run: [u32], reach: u8) -> Bool {
  after.size == before.size + run.size and before.is_prefix_of(after) and every i in 0..run.size {
    tag = after[before.size + i]
    tag.address == run[i]
      and tag.before == min(i, reach)
      and tag.after == min(run.size - 1 - i, reach)
  }
}

spec fn has_new_contents(
  before: [u8],
  after: [u8],
  used: Int,
  added: [[u8]],
  page_size: PageSize,
) -> Bool {
  after.size == (used + added.size) * page_size and every slot in 0..used + added.size {
    batch.page_in(after, slot, page_size)
      == if slot < used { batch.page_in(before, slot, page_size) } else { added[slot - used] }
  }
}

pub proof fn full_block_is_programmed(source: Flash, block: Int) {
  require source.fill_levels().get(block) == source.pages_per_block

  spec start = block * source.pages_per_block
  claim 0 <= start and start + source.pages_per_block <= source.pages().size <= 1 << 32
  claim every number in start..start + source.pages_per_block { source.pages()[number] is not none }
}

proof fn run_is_programmed(
  before: [Block],
  after: [Block],
  pages_per_block: PageCount,
  page_size: PageSize,
  first_page: u32,
  run: [u32],
  contents: [[u8]],
  reach: u8,
) {
  spec index = first_page / pages_per_block
  spec used = first_page % pages_per_block
  spec old_pages = pages_of(before, pages_per_block, page_size)
  spec new_pages = pages_of(after, pages_per_block, page_size)

  require index < before.size,
    after.size == before.size,
    after == before.with_item_at(index, after[index])
  require used == before[index].tags.size,
    used + run.size <= pages_per_block,
    contents.size == run.size
  require has_new_tags(before[index].tags, after[index].tags, run, reach)
  require has_new_contents(before[index].contents, after[index].contents, used, contents, page_size)
  require ascends(run), labels_agree(old_pages, pages_per_block, reach)

  claim has_new_run(old_pages, new_pages, first_page, run, contents, reach)
  claim labels_agree(new_pages, pages_per_block, reach)
}

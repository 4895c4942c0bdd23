part of batch

pub proof fn page_is_inside(contents: [u8], count: Int, slot: Int, page_size: Int) {
  require contents.size == count * page_size, 0 <= slot < count, page_size > 0
  claim 0 <= slot * page_size and slot * page_size + page_size <= contents.size
  claim page_in(contents, slot, page_size)
    == contents[slot * page_size..slot * page_size + page_size]
}

proof fn sorted_entries_ascend(entries: [u64]) {
  require entries.all_distinct(address_of),
    every i in 1..entries.size { entries[i - 1] <= entries[i] }
  claim ascends(entries.map(address_of))
}

proof fn order_is_ignored(before: Batch, after: Batch) {
  require is_permutation(after.entries, before.entries)
  require after.contents == before.contents, after.page_size == before.page_size
  claim every address: u32 { after.page_for(address) == before.page_for(address) }
}

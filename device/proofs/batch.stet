part of batch

pub proof fn page_is_inside(contents: [u8], count: Int, slot: Int, page_size: Int) {
  require contents.size == count * page_size, 0 <= slot < count, page_size > 0
  claim 0 <= slot * page_size and slot * page_size + page_size <= contents.size
  claim page_in(contents, slot, page_size)
    == contents[slot * page_size..slot * page_size + page_size]
}

pub proof fn page_is_appended(contents: [u8], count: Int, page: [u8]) {
  require contents.size == count * page.size, count >= 0, page.size > 0
  claim page_in(contents + page, count, page.size) == page
  claim every slot in 0..count {
    page_in(contents + page, slot, page.size) == page_in(contents, slot, page.size)
  } by {
    page_is_inside(contents, count, slot, page.size)
  }
}

proof fn page_is_replaced(before: [u8], after: [u8], count: Int, slot: Int, page: [u8]) {
  require before.size == count * page.size, 0 <= slot < count, page.size > 0

  spec start = slot * page.size

  require 0 <= start <= before.size - page.size
  require after == before[..start] + page + before[start + page.size..]

  claim every other in 0..count {
    page_in(after, other, page.size)
      == if other == slot { page } else { page_in(before, other, page.size) }
  } by {
    page_is_inside(before, count, other, page.size)
    page_is_inside(after, count, other, page.size)
    prove other >= slot or other * page.size + page.size <= start
    prove other <= slot or other * page.size >= start + page.size
  }
}

proof fn sorted_entries_ascend(entries: [u64]) {
  require entries.all_distinct(address_of),
    every i in 1..entries.size { entries[i - 1] <= entries[i] }
  claim ascends(entries.map(address_of))
}

proof fn order_is_ignored(before: Batch, after: Batch) {
  require is_permutation(after.entries, before.entries)
  require after.contents == before.contents, after.page_size == before.page_size
  claim every address: u32 { after.page_for(address) == before.page_for(address) } by {
    if before.addresses().find(address) is some(i) { prove after.entries.has(before.entries[i]) }

    if after.addresses().find(address) is some(i) { prove before.entries.has(after.entries[i]) }
  }
}

pub proof fn pages_fit_in_memory(pages: Batch, count: Size) {
  require count <= pages.count()
  claim count * pages.page_size <= 1 << 56
}

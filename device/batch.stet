// Pages that wait in RAM, so that they can be sorted and written together.

part proofs/batch

import sorted/numbers
import ../order { ascends }

pub type PageSize = Int where 1 <= it < 1 << 32

// An entry has an address in its high half, and the page's slot in `contents` in its low half.
// Sorting the entries then orders the pages without moving them.
pub type Batch { pub readonly page_size: PageSize, entries: List<u64>, contents: List<u8> }
  claim @contents.size == @entries.size * @page_size
  claim every entry in @entries { slot_of(entry) < @entries.size }
  claim @entries.all_distinct(address_of) and @entries.all_distinct(slot_of)

spec fn address_of(entry: u64) -> u32 { u32(entry / (1 << 32)) }

spec fn slot_of(entry: u64) -> Int { entry % (1 << 32) }

// The address at each position.
pub spec fn Batch.addresses(self) -> [u32] { @entries.map(address_of) }

// The page at each position.
pub spec fn Batch.pages(self) -> [[u8]] {
  @entries.map(entry => page_in(@contents, slot_of(entry), @page_size))
}

// The page that the batch holds for an address.
pub spec fn Batch.page_for(self, address: u32) -> [u8]? { @pages()[try @addresses().find(address)] }

// One of the pages that lie end to end in `contents`.
pub spec fn page_in(contents: [u8], slot: Int, page_size: Int) -> [u8] {
  opaque

  start = slot * page_size
  if 0 <= start <= start + page_size <= contents.size {
    contents[start..start + page_size]
  } else {
    []
  }
}

pub fn Batch.new(page_size: PageSize) -> Batch { Batch { page_size, entries: [], contents: [] } }

pub fn Batch.count(self) -> Size { @entries.size }

// Adds a page for an address that the batch doesn't have yet.
pub fn Batch.push(edit self, address: u32, page: [u8]) {
  require page.size == @page_size
  proved require not @addresses().has(address) and @count() <= u32.max_value()
  claim @page_size == old @page_size
  claim @addresses() == (old self).addresses() + [address]
    and @pages() == (old self).pages() + [page]

  entry = (u64(address) << 32) | u32(@entries.size)
  prove address_of(entry) == address and slot_of(entry) == @entries.size
  @entries.push(entry)
  @contents.extend(page)
}

fn Batch.overwrite(edit self, position: Size, page: [u8]) {
  require position < @count() and page.size == @page_size
  claim @page_size == old @page_size and @addresses() == (old self).addresses()
  claim @pages() == (old self).pages().with_item_at(position, page)

  slot = u32.wrap(@entries[position])
  @contents.chunk(slot, @page_size).copy_from(page)
}

// Puts the pages in order of address, and returns those addresses.
pub fn Batch.sort(edit self) -> List<u32> {
  claim @page_size == old @page_size and @count() == (old self).count()
  claim result == @addresses() and ascends(result)
  claim every address: u32 { @page_for(address) == (old self).page_for(address) }

  if not @entries.is_sorted() { numbers.sort_u64s(edit @entries) }
  proof permutation_distinct(@entries, old @entries, address_of)
  proof permutation_distinct(@entries, old @entries, slot_of)
  proof sorted_entries_ascend(@entries)
  proof order_is_ignored(old self, self)
  @entries.map(entry => u32(entry >> 32))
}

pub fn Batch.page(self, position: Size) -> [u8] {
  require position < @count()
  claim result == @pages()[position] and result.size == @page_size

  slot = u32.wrap(@entries[position])
  @contents.chunk(slot, @page_size)
}

pub fn Batch.clear(edit self) {
  claim @page_size == old @page_size and @count() == 0

  @entries.clear()
  @contents.clear()
}

// A batch that can be read and overwritten by address while it fills.
pub type WriteBuffer { pub readonly batch: Batch, positions: Map<u32, u32> }
  claim every address: u32 {
    @positions.get(address).map(at => Int(at)) == @batch.addresses().find(address)
  }
  claim @positions.size == @batch.count()

pub fn WriteBuffer.new(page_size: PageSize) -> WriteBuffer {
  WriteBuffer { batch: Batch(page_size), positions: Map() }
}

pub fn WriteBuffer.count(self) -> Size { @batch.count() }

pub fn WriteBuffer.get(self, address: u32) -> [u8]? {
  claim result == @batch.page_for(address)
  claim if result is some(page) { page.size == @batch.page_size }

  @batch.page(try @positions.get(address))
}

pub fn WriteBuffer.put(edit self, address: u32, page: [u8]) {
  require page.size == @batch.page_size
  proved require @count() < u32.max_value()
  claim @batch.page_size == old @batch.page_size and @count() <= (old self).count() + 1
  claim every other: u32 {
    @batch.page_for(other) == if other == address { page } else { (old @batch).page_for(other) }
  }

  position = @positions.get_or_insert(address, u32(@batch.count()))
  if position == @batch.count() {
    @batch.push(address, page)
  } else {
    @batch.overwrite(position, page)
  }
}

// Hands the pages to `write`, and then forgets them.
pub inline fn WriteBuffer.drain(edit self, write: fn(edit Batch)) {
  write(edit @batch)
  @batch.clear()
  @positions.clear()
}

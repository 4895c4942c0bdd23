// Pages that wait in RAM, so that they can be sorted and written together.

import sorted/numbers
import ./flash { PageSize }

// An entry has an address in its high half, and the page's slot in `contents` in its low half.
// Sorting the entries then orders the pages without moving them.
pub type Batch { page_size: PageSize, entries: List<u64>, contents: List<u8> }

pub fn Batch.new(page_size: PageSize) -> Batch { Batch { page_size, entries: [], contents: [] } }

pub fn Batch.count(self) -> Size { @entries.size }

// Adds a page for an address that the batch doesn't have yet.
pub fn Batch.push(edit self, address: u32, page: [u8]) {
  require page.size == @page_size

  @entries.push((u64(address) << 32) | u32(@entries.size))
  @contents.extend(page)
}

// Puts the pages in order of address, and returns those addresses.
pub fn Batch.sort(edit self) -> List<u32> {
  if not @entries.is_sorted() { numbers.sort_u64s(edit @entries) }
  @entries.map(entry => u32(entry >> 32))
}

pub fn Batch.page(self, position: Size) -> edit [u8] {
  @contents.chunk(u32.wrap(@entries[position]), @page_size)
}

pub fn Batch.clear(edit self) {
  @entries.clear()
  @contents.clear()
}

// A batch that can be read and overwritten by address while it fills.
pub type WriteBuffer { batch: Batch, positions: Map<u32, u32> }

pub fn WriteBuffer.new(page_size: PageSize) -> WriteBuffer {
  WriteBuffer { batch: Batch(page_size), positions: Map() }
}

pub fn WriteBuffer.count(self) -> Size { @batch.count() }

pub fn WriteBuffer.get(self, address: u32) -> [u8]? { @batch.page(try @positions.get(address)) }

pub fn WriteBuffer.put(edit self, address: u32, page: [u8]) {
  require page.size == @batch.page_size

  position = @positions.get_or_insert(address, u32(@batch.count()))
  if position == @batch.count() {
    @batch.push(address, page)
  } else {
    @batch.page(position).copy_from(page)
  }
}

// Hands the pages to `write`, and then forgets them.
pub fn WriteBuffer.drain(edit self, write: fn(edit Batch)) {
  write(edit @batch)
  @batch.clear()
  @positions.clear()
}

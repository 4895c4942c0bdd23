// The map from addresses to flash pages. It knows exactly which addresses have been written, and
// where each one is to within `max_error` pages.

import ./group { Group }
import ./line

const group_size = 256

pub type AddressMap { max_error: u8, groups: List<Group> }

pub fn AddressMap.new(capacity: Size, max_error: u8) -> AddressMap {
  AddressMap { max_error, groups: List.filled(capacity.ceil_div(group_size), Group()) }
}

// Returns a page that's within the error of the address's newest page, and in the same run.
pub fn AddressMap.guess(self, address: u32) -> u32? {
  @groups[address / group_size].guess(u8(address % group_size))
}

// Records a run: ascending addresses that were written to the pages from `first_page` on.
pub fn AddressMap.learn(edit self, run: [u32], first_page: u32) {
  require not run.is_empty()

  last_page = u32(first_page + run.size - 1)
  var offsets = [u8(0); group_size], done = 0
  while done < run.size {
    index = run[done] / group_size
    var count = 0
    for address in run[done..] {
      if address / group_size != index { break }
      offsets[count] = u8(address % group_size)
      count += 1
    }

    @learn_in_group(index, offsets[..count], u32(first_page + done), last_page)
    done += count
  }
}

fn AddressMap.learn_in_group(
  edit self,
  index: u32,
  offsets: [u8],
  first_page: u32,
  last_page: u32,
) {
  var done = 0
  while done < offsets.size {
    found = line.fit(offsets[done..], u32(first_page + done), last_page, @max_error)
    @groups[index].add(found.line, offsets[done..done + found.count])
    done += found.count
  }
}

// The map from addresses to flash pages. It knows exactly which addresses have been written, and
// where each one is to within `max_error` pages.

import ./group { Group }
import ./line
import ./offsets { Offsets }

const group_size = 256

pub type AddressMap { pub readonly max_error: u8, compact_after: u32?, groups: List<Group> }

// `overlaps` counts an address once for each segment that covers it from beneath a newer one.
pub data Census { addresses: Int = 0, segments: Int = 0, overlaps: Int = 0, bytes: Int = 0 }

// With `compact_after`, a group compacts itself each time that it has learned that many pages.
pub fn AddressMap.new(capacity: Size, max_error: u8, compact_after: u32? = none) -> AddressMap {
  AddressMap {
    max_error,
    compact_after,
    groups: List.filled(capacity.ceil_div(group_size), Group()),
  }
}

// Returns a page that's within the error of the address's newest page, and in the same run.
pub fn AddressMap.guess(self, address: u32) -> u32? {
  @groups[address / group_size].guess(u8(address % group_size))
}

// Records a run: ascending addresses that were written to the pages from `first_page` on.
pub fn AddressMap.learn(edit self, run: [u32], first_page: u32) {
  require not run.is_empty()

  last_page = u32(first_page + run.size - 1)
  var offsets = [u8(0); group_size], done = 0
  while done < run.size {
    index = run[done] / group_size
    var count = 0
    for address in run[done..] {
      if address / group_size != index { break }
      offsets[count] = u8(address % group_size)
      count += 1
    }

    @learn_in_group(index, offsets[..count], u32(first_page + done), last_page)
    done += count
  }
}

fn AddressMap.learn_in_group(
  edit self,
  index: u32,
  offsets: [u8],
  first_page: u32,
  last_page: u32,
) {
  var done = 0
  while done < offsets.size {
    found = line.fit(offsets[done..], u32(first_page + done), last_page, @max_error)
    @groups[index].add(found.line, offsets[done..done + found.count])
    done += found.count
  }

  if @compact_after is some(limit) { @groups[index].flatten_if_due(offsets.size, limit) }
}

// Leaves each address covered by just one segment. No guess changes.
pub fn AddressMap.compact(edit self) {
  for edit each_group in @groups { each_group.flatten() }
}

// Walks the whole map.
pub fn AddressMap.census(self) -> Census {
  var census = Census {}
  for each_group in @groups {
    var seen = Offsets(), entries = 0
    each_group.each_segment((_, covered) => {
      census.segments += 1
      entries += covered.count()
      seen.add_all(covered)
    })

    census.addresses += seen.count()
    census.overlaps += entries - seen.count()
    census.bytes += each_group.memory_size()
  }

  census
}

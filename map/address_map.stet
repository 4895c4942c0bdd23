// The map from addresses to flash pages. It knows exactly which addresses have been written, and
// where each one is to within `max_miss` pages.

import ./group { Group, top }
import ./line { Span }
import ./offsets { Offsets, group_size }
import ./worklist { Worklist }
import ../order { ascends }

pub type AddressMap {
  pub readonly capacity: Size,
  // How many pages a guess may be off by. A drive sets this to its labels' reach, which is less
  // than the error in its options if they're cut short.
  pub readonly max_miss: u8,
  compact_after: u32?,
  pub readonly groups: List<Group>,
  // The groups' sizes, added up. It's this wide so that no sizes can overflow it.
  pub readonly bytes: i128,
  // The groups that have learned a run since `compact_next` last took them. The others are flat.
  to_compact: Worklist,
}
  claim @groups.size == @capacity.ceil_div(group_size) and @to_compact.limit() == @groups.size
  claim @bytes == total_size(@groups)
  claim every index, each_group in @groups { @to_compact.has(index) or is_flat(each_group) }

spec fn total_size(groups: [Group]) -> Int { groups.sum(each_group => each_group.memory_size()) }

proof fn total_size_fits(groups: [Group]) {
  claim 0 <= total_size(groups) <= groups.size * (1 << 57)
}

spec fn is_flat(candidate: Group) -> Bool {
  every offset: u8 { candidate.predictions(offset).size <= 1 }
}

pub spec fn AddressMap.needs_compacting(self, index: Int) -> Bool { @to_compact.has(index) }

// How many groups need compacting.
pub spec fn AddressMap.backlog(self) -> Int { @to_compact.count() }

pub spec fn AddressMap.is_compacted(self) -> Bool {
  every index: Int { not @needs_compacting(index) }
}

// Since `before`, no group has been taken for compacting, and any that has changed now needs it.
pub spec fn AddressMap.has_only_learned(self, before: AddressMap) -> Bool {
  @groups.size == before.groups.size and every index in 0..@groups.size {
    @needs_compacting(index)
      or (not before.needs_compacting(index) and identical(@groups[index], before.groups[index]))
  }
}

// The groups of these addresses all need compacting.
pub spec fn AddressMap.has_marked(self, addresses: [u32]) -> Bool {
  every address in addresses { @needs_compacting(address / group_size) }
}

// `overlaps` counts an address once for each segment that covers it from beneath a newer one.
pub data Census { addresses: Int = 0, segments: Int = 0, overlaps: Int = 0 }

// The page that each segment which covers this address predicts for it, from the top layer down.
pub spec fn AddressMap.predictions(self, address: u32) -> [Int] {
  if address >= @capacity { return [] }
  @groups[address / group_size].predictions(u8(address % group_size))
}

// An address's predictions are as they were, except that the hidden ones may have been dropped.
pub spec fn is_kept(before: [Int], after: [Int]) -> Bool { after == before or after == top(before) }

// An address has one new prediction, which lies on top and is within `max_miss` of `page`.
pub spec fn is_laid_over(before: [Int], after: [Int], page: Int, max_miss: u8) -> Bool {
  after.size > 0
    and (after[0] - page).abs() <= max_miss
    and every layer in 1..after.size { before.has(after[layer]) }
}

// With `compact_after`, a group compacts itself each time that it has learned that many pages.
pub fn AddressMap.new(capacity: Size, max_miss: u8, compact_after: u32? = none) -> AddressMap {
  claim result.max_miss == max_miss and result.capacity == capacity
  claim every address: u32 { result.predictions(address) == [] }

  count = capacity.ceil_div(group_size)
  AddressMap {
    capacity,
    max_miss,
    compact_after,
    groups: List.filled(count, Group()),
    bytes: count * Group().memory_size(),
    to_compact: Worklist(count),
  }
}

// Returns a page that's within `max_miss` of the address's newest page, and in the same run.
pub fn AddressMap.guess(self, address: u32) -> u32? {
  proved require address < @capacity
  claim top(@predictions(address)) == if result is some(page) { [Int(page)] } else { [] }

  @groups[address / group_size].guess(u8(address % group_size))
}

// Records a run: ascending addresses that were written to the pages from `first_page` on.
pub fn AddressMap.learn(edit self, run: [u32], first_page: u32) {
  require not run.is_empty()
  proved require ascends(run) and run[run.size - 1] < @capacity
  proved require first_page + run.size - 1 <= u32.max_value()
  claim @max_miss == old @max_miss and @capacity == old @capacity
  claim @has_only_learned(old self) and @has_marked(run)

  // The new segments are within `max_miss` and the run, for every address that they cover.
  claim every i, address in run {
    is_laid_over((old self).predictions(address), @predictions(address), first_page + i, @max_miss)
      and first_page <= @predictions(address)[0] < first_page + run.size
  }

  // They cover no other address, however near it is.
  claim every address: u32 {
    run.has(address) or is_kept((old self).predictions(address), @predictions(address))
  }

  span = Span { first: first_page, last: u32(first_page + run.size - 1) }
  var offsets = [u8(0); group_size], done = 0
  while done < run.size {
    invariant every i in 0..done {
      is_laid_over((old self).predictions(run[i]), @predictions(run[i]), first_page + i, @max_miss)
        and span.first <= @predictions(run[i])[0] <= span.last
    }

    invariant every address: u32 {
      run[..done].has(address) or is_kept((old self).predictions(address), @predictions(address))
    }

    decreases run.size - done

    count = leading_offsets(run[done..], edit offsets)
    @learn_in_group(run[done..done + count], offsets[..count], u32(first_page + done), span)
    done += count
  }
}

// Finds the offsets of the addresses that are in the first one's group, and returns how many.
inline fn leading_offsets(run: [u32], edit offsets: [u8; group_size]) -> Size {
  require not run.is_empty()
  proved require ascends(run)
  claim 1 <= result <= min(run.size, group_size)
  claim every i in 0..result { run[i] == run[0] / group_size * group_size + offsets[i] }
  claim result == run.size or run[result] / group_size > run[0] / group_size

  index = run[0] / group_size
  for count, address in run {
    invariant count == 0 or run[count - 1] >= run[0] + count - 1

    if address / group_size != index { return count }
    offsets[count] = u8(address % group_size)
  }

  run.size
}

fn AddressMap.learn_in_group(edit self, run: [u32], offsets: [u8], first_page: u32, span: Span) {
  proved require 1 <= run.size <= group_size and offsets.size == run.size
  proved require ascends(run) and run[run.size - 1] < @capacity
  proved require every i in 0..run.size { run[i] == run[0] / group_size * group_size + offsets[i] }
  proved require span.first <= first_page and first_page + run.size - 1 <= span.last
  claim @max_miss == old @max_miss and @capacity == old @capacity
  claim @has_only_learned(old self) and @has_marked(run)
  claim every i, address in run {
    is_laid_over((old self).predictions(address), @predictions(address), first_page + i, @max_miss)
      and span.first <= @predictions(address)[0] <= span.last
  }

  claim every address: u32 {
    run.has(address) or is_kept((old self).predictions(address), @predictions(address))
  }

  index = run[0] / group_size
  @to_compact.add(index)
  proof total_size_fits(@groups)
  change_group(edit @groups, edit @bytes, index, (edit target) => {
    add_lines(edit target, offsets, first_page, span, @max_miss)
    if @compact_after is some(limit) { target.flatten_if_due(offsets.size, limit) }
  })
}

// Every change to a group goes through here, which keeps `bytes` equal to the groups' total size.
inline fn change_group(
  edit groups: List<Group>,
  edit bytes: i128,
  index: Size,
  change: fn(edit Group),
) {
  size_before = groups[index].memory_size()
  change(edit groups[index])
  bytes += groups[index].memory_size() - size_before
}

// Adds as many lines as it takes to serve all of the offsets.
fn add_lines(edit target: Group, offsets: [u8], first_page: u32, span: Span, max_miss: u8) {
  proved require offsets.size <= group_size and ascends(offsets)
  proved require span.first <= first_page and first_page + offsets.size - 1 <= span.last
  claim every i, offset in offsets {
    is_laid_over(
      (old target).predictions(offset),
      target.predictions(offset),
      first_page + i,
      max_miss,
    ) and span.first <= target.predictions(offset)[0] <= span.last
  }

  claim every offset: u8 {
    offsets.has(offset) or target.predictions(offset) == (old target).predictions(offset)
  }

  var done = 0
  while done < offsets.size {
    decreases offsets.size - done

    found = line.fit(offsets[done..], u32(first_page + done), span, max_miss)
    target.add(found.line, offsets[done..done + found.count])
    done += found.count
  }
}

// Compacts one of the groups that need it, so that each of its addresses is covered by just one
// segment, and returns its index. It returns none once the whole map is compacted.
pub fn AddressMap.compact_next(edit self) -> Size? {
  claim @max_miss == old @max_miss and @capacity == old @capacity
  claim every address: u32 {
    top(@predictions(address)) == top((old self).predictions(address))
  }

  claim every index in 0..@groups.size {
    result == index
      or (@needs_compacting(index) == (old self).needs_compacting(index)
        and identical(@groups[index], (old @groups)[index]))
  }

  claim if result is some(index) {
    index < @groups.size and @backlog() < (old self).backlog()
  } else {
    @is_compacted() and every address: u32 { @predictions(address).size <= 1 }
  }

  index = try @to_compact.pop()
  proof total_size_fits(@groups)
  change_group(edit @groups, edit @bytes, index, (edit target) => target.flatten())
  index
}

// Walks the whole map.
pub fn AddressMap.census(self) -> Census {
  var census = Census {}
  for each_group in @groups {
    var seen = Offsets(), entries = 0
    each_group.each_segment((_, covered) => {
      census.segments += 1
      entries += covered.count()
      seen.add_all(covered)
    })

    census.addresses += seen.count()
    census.overlaps += entries - seen.count()
  }

  census
}

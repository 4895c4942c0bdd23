// Knows which of a map's groups are worth rewriting, and which of those to take first.
//
// What a rewrite would save depends on a group's size once it's compacted. So a group is only
// scored when it's compacted, and the queue is only asked when the whole map is.

import ./ranking { Ranking }
import ../map/address_map { AddressMap }
import ../map/group { Group }
import ../map/offsets { group_size }

// What a group takes with two lines that each cover a regular stride.
const two_plain_lines_size = 50

pub type RewriteQueue {
  // Whether each group has been written to since it was last rewritten. A moved page doesn't count.
  pub readonly has_new_write: List<Bool>,
  // Each group's `rewrite_score`, as of when it was last compacted.
  scores: Ranking,
}
  claim @scores.size == @has_new_write.size

spec fn is_fragmented(candidate: Group) -> Bool {
  candidate.segments() > 2 or (candidate.segments() == 2 and candidate.memory_size() > 50)
}

pub spec fn RewriteQueue.is_worth_rewriting(self, map: AddressMap, index: Int) -> Bool {
  0 <= index < map.groups.size
    and @has_new_write.get(index) == true
    and is_fragmented(map.groups[index])
}

pub spec fn RewriteQueue.has_nothing_to_rewrite(self, map: AddressMap) -> Bool {
  every index: Int { not @is_worth_rewriting(map, index) }
}

// Each group has the score that it should, unless it's still to be compacted.
pub spec fn RewriteQueue.is_up_to_date(self, map: AddressMap) -> Bool {
  @has_new_write.size == map.groups.size and every index, each_group in map.groups {
    map.needs_compacting(index)
      or @scores.score(index)
        == if @has_new_write[index] and is_fragmented(each_group) {
          each_group.memory_size()
        } else {
          0
        }
  }
}

// The groups of these addresses have a new write, and the others are as they were.
pub spec fn has_noted(before: [Bool], after: [Bool], addresses: [u32]) -> Bool {
  after.size == before.size and every index in 0..after.size {
    after[index] == (before[index] or any address in addresses { address / group_size == index })
  }
}

pub fn RewriteQueue.new(map: AddressMap) -> RewriteQueue {
  claim result.is_up_to_date(map)

  count = map.groups.size
  RewriteQueue { has_new_write: List.filled(count, false), scores: Ranking(count) }
}

pub fn RewriteQueue.note_writes(edit self, addresses: [u32]) {
  proved require every address in addresses { address / group_size < @has_new_write.size }
  claim has_noted(old @has_new_write, @has_new_write, addresses)

  for address in addresses { @has_new_write[address / group_size] = true }
}

pub fn RewriteQueue.note_rewrite(edit self, index: Size) {
  proved require index < @has_new_write.size
  claim @has_new_write == (old @has_new_write).with_item_at(index, false)

  @has_new_write[index] = false
  @scores.set(index, 0)
}

// Scores a group that has just been compacted.
pub fn RewriteQueue.rescore(edit self, index: Size, compacted: Group) {
  proved require index < @has_new_write.size

  @scores.set(index, rewrite_score(compacted, @has_new_write[index]))
}

// A group's size if it's worth rewriting, and otherwise 0.
fn rewrite_score(candidate: Group, has_new_write: Bool) -> Size {
  if not has_new_write { return 0 }

  (segments, size) = (candidate.segment_count(), candidate.memory_size())
  if segments > 2 or (segments == 2 and size > two_plain_lines_size) { size } else { 0 }
}

// The largest of the map's groups that's worth rewriting, or the first in a tie.
pub fn RewriteQueue.next_to_rewrite(self, map: AddressMap) -> Size? {
  proved require @is_up_to_date(map) and map.is_compacted()
  claim if result is some(chosen) {
    @is_worth_rewriting(map, chosen) and every index, other in map.groups {
      if @is_worth_rewriting(map, index) {
        other.memory_size() + Int(index < chosen) <= map.groups[chosen].memory_size()
      }
    }
  } else {
    @has_nothing_to_rewrite(map)
  }

  @scores.leader()
}

// Makes a store's map smaller, by compacting it and rewriting its groups, and keeps the figures
// that say how that went.

import ./rewrite_queue { RewriteQueue }
import ../device/batch { Batch }
import ../device/counter
import ../map/address_map { AddressMap }
import ../map/group { top }
import ../store { Store }

pub type Shrinker {
  pub readonly queue: RewriteQueue,
  pub readonly rewritten_pages: Int = 0,
  pub readonly flushes_over_budget: Int = 0,
  // The map's size is noted after a flush's writes, and at the end of a shrink or a compaction.
  pub readonly peak_map_bytes: i128,
}

// The store is between calls, and the queue has kept up with its map.
pub spec fn Shrinker.is_in_step(self, store: Store) -> Bool {
  store.is_settled() and @queue.is_up_to_date(store.map)
}

// Since `before`, one flush has ended. It left the map within the budget, or else it left no group
// worth rewriting and was counted.
pub spec fn Shrinker.has_kept_budget(
  self,
  before: Shrinker,
  map: AddressMap,
  budget: Int?,
) -> Bool {
  if budget is some(limit) and map.bytes > limit {
    @queue.has_nothing_to_rewrite(map) and @flushes_over_budget == before.flushes_over_budget + 1
  } else {
    @flushes_over_budget == before.flushes_over_budget
  }
}

pub fn Shrinker.new(map: AddressMap) -> Shrinker {
  Shrinker { queue: RewriteQueue(map), peak_map_bytes: map.bytes }
}

// Writes a flush's pages to the store. Unlike pages that are moved or rewritten, these can make
// their groups worth rewriting.
pub fn Shrinker.write_flushed(edit self, edit store: Store, edit pages: Batch) {
  proved require @is_in_step(store) and pages.page_size == store.flash.page_size
  proved require every address in pages.addresses() { address < store.map.capacity }
  claim @is_in_step(store)
  claim rewrite_queue.has_noted(
    old @queue.has_new_write,
    @queue.has_new_write,
    (old pages).addresses(),
  )

  @queue.note_writes(store.write(edit pages))
}

// Shrinks the map to its budget after a flush's writes, and counts the flush if that falls short.
pub fn Shrinker.finish_flush(edit self, edit store: Store, budget: Int?) {
  proved require @is_in_step(store)
  claim @is_in_step(store) and store.has_shape_of(old store)
  claim every address: u32 { store.stored(address) == (old store).stored(address) }
  claim @has_kept_budget(old self, store.map, budget)
  claim @peak_map_bytes == max(old @peak_map_bytes, max(old store.map.bytes, store.map.bytes))
  claim if budget is none { @rewritten_pages == old @rewritten_pages }

  @note_peak(store.map)
  if budget is some(target) and not @shrink(edit store, target) {
    counter.add(edit @flushes_over_budget, 1)
  }
}

// Compacts the map and rewrites its largest groups, until it's within the target or no group is
// worth rewriting. Returns whether it's within.
pub fn Shrinker.shrink(edit self, edit store: Store, target: Int) -> Bool {
  proved require @is_in_step(store)
  claim @is_in_step(store) and store.has_shape_of(old store)
  claim every address: u32 { store.stored(address) == (old store).stored(address) }
  claim result == (store.map.bytes <= target)
    and (result or @queue.has_nothing_to_rewrite(store.map))
  claim if old store.map.bytes <= target {
    identical(self, old self) and identical(store, old store)
  } else {
    @peak_map_bytes == max(old @peak_map_bytes, store.map.bytes)
  }

  if store.map.bytes <= target { return true }

  @compact_and_score(edit store)
  while store.map.bytes > target and @queue.next_to_rewrite(store.map) is some(index) {
    invariant @is_in_step(store) and store.has_shape_of(old store) and store.map.is_compacted()
    invariant every address: u32 { store.stored(address) == (old store).stored(address) }

    // A rewrite may enlarge the map, but it always leaves one group fewer with a new write.
    decreases @queue.has_new_write.count_of(true)

    @rewrite(edit store, index)
    @compact_and_score(edit store)
  }

  // The peak leaves out the sizes that the map passed through on the way.
  @note_peak(store.map)
  store.map.bytes <= target
}

// Leaves no segment over another. That can enlarge the map, since it cuts holes in segments.
pub fn Shrinker.compact(edit self, edit store: Store) {
  proved require @is_in_step(store)

  @compact_and_score(edit store)
  @note_peak(store.map)
}

// Compacts each group that needs it, and gives the queue that group's new score.
fn Shrinker.compact_and_score(edit self, edit store: Store) {
  proved require @is_in_step(store)
  claim @is_in_step(store) and store.has_shape_of(old store) and store.map.is_compacted()
  claim every address: u32 { store.guess(address) == (old store).guess(address) }
  claim every address: u32 {
    store.map.predictions(address) == top((old store.map).predictions(address))
  }

  while store.compact_next() is some(index) {
    decreases store.map.backlog()

    @queue.rescore(index, store.map.groups[index])
  }
}

// Writes a group's pages again, side by side, so that few lines can serve them all.
fn Shrinker.rewrite(edit self, edit store: Store, index: Size) {
  proved require @is_in_step(store) and @queue.is_worth_rewriting(store.map, index)
  claim @is_in_step(store) and store.has_shape_of(old store)
  claim every address: u32 { store.stored(address) == (old store).stored(address) }
  claim @queue.has_new_write == (old @queue.has_new_write).with_item_at(index, false)

  var pages = store.read_group(index)
  counter.add(edit @rewritten_pages, pages.count())
  _ = store.write(edit pages)
  @queue.note_rewrite(index)
}

fn Shrinker.note_peak(edit self, map: AddressMap) {
  @peak_map_bytes = max(@peak_map_bytes, map.bytes)
}

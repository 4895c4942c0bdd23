// Makes a store's map smaller, by compacting it and rewriting its groups, and keeps the figures
// that say how that went.

import ../device/counter
import ../map/address_map { AddressMap }
import ../store { Store }

pub type Shrinker {
  pub readonly rewritten_pages: Int = 0,
  pub readonly flushes_over_budget: Int = 0,
  // Each public method that can enlarge the map brings this up to date before it returns.
  pub readonly peak_map_bytes: i128,
}

// Since `before`, one flush has ended. It left the map within the budget, or else it left no group
// worth rewriting and was counted.
pub spec fn Shrinker.has_kept_budget(
  self,
  before: Shrinker,
  map: AddressMap,
  budget: Int?,
) -> Bool {
  if budget is some(limit) and map.bytes > limit {
    map.has_nothing_to_rewrite() and @flushes_over_budget == before.flushes_over_budget + 1
  } else {
    @flushes_over_budget == before.flushes_over_budget
  }
}

pub fn Shrinker.new(map: AddressMap) -> Shrinker { Shrinker { peak_map_bytes: map.bytes } }

// Shrinks the map to its budget after a flush's writes, and counts the flush if that falls short.
pub fn Shrinker.finish_flush(edit self, edit store: Store, budget: Int?) {
  proved require store.is_settled()
  claim store.is_settled() and store.has_shape_of(old store)
  claim every address: u32 { store.stored(address) == (old store).stored(address) }
  claim @has_kept_budget(old self, store.map, budget)
  claim @peak_map_bytes == max(old @peak_map_bytes, max(old store.map.bytes, store.map.bytes))
  claim if budget is none { @rewritten_pages == old @rewritten_pages }

  @note_peak(store.map)
  if budget is some(target) and not @shrink(edit store, target) {
    counter.add(edit @flushes_over_budget, 1)
  }
}

// Compacts the map and rewrites its largest groups, until it's within the target or no group is
// worth rewriting. Returns whether it's within.
pub fn Shrinker.shrink(edit self, edit store: Store, target: Int) -> Bool {
  proved require store.is_settled()
  claim store.is_settled() and store.has_shape_of(old store)
  claim every address: u32 { store.stored(address) == (old store).stored(address) }
  claim result == (store.map.bytes <= target) and (result or store.map.has_nothing_to_rewrite())
  claim if old store.map.bytes <= target {
    identical(self, old self) and identical(store, old store)
  } else {
    @peak_map_bytes == max(old @peak_map_bytes, store.map.bytes)
  }

  if store.map.bytes <= target { return true }

  store.compact()
  while store.map.bytes > target and store.map.next_to_rewrite() is some(index) {
    invariant every address: u32 { store.stored(address) == (old store).stored(address) }

    // A rewrite may enlarge the map, but it always leaves one group fewer with a new write.
    decreases store.map.has_new_write.count_of(true)

    @rewrite(edit store, index)
    store.compact()
  }

  // The peak leaves out the sizes that the map passed through on the way.
  @note_peak(store.map)
  store.map.bytes <= target
}

// Leaves no segment over another. That can enlarge the map, since it cuts holes in segments.
pub fn Shrinker.compact(edit self, edit store: Store) {
  store.compact()
  @note_peak(store.map)
}

// Writes a group's pages again, side by side, so that few lines can serve them all.
fn Shrinker.rewrite(edit self, edit store: Store, index: Size) {
  proved require store.is_settled() and store.map.is_worth_rewriting(index)
  claim store.is_settled() and store.has_shape_of(old store)
  claim every address: u32 { store.stored(address) == (old store).stored(address) }
  claim store.map.has_new_write == (old store.map.has_new_write).with_item_at(index, false)

  var pages = store.read_group(index)
  counter.add(edit @rewritten_pages, pages.count())
  store.write(edit pages)
  store.note_rewrite(index)
}

fn Shrinker.note_peak(edit self, map: AddressMap) {
  @peak_map_bytes = max(@peak_map_bytes, map.bytes)
}

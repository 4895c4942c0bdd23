import random
import ../map/address_map { random_run, run_spacing, test_capacity }

// Looks at every group, to find the one that should be rewritten next.
fn slow_next_to_rewrite(map: AddressMap, written: Set<Int>) -> Int? {
  var best: Int? = none, most_bytes = 0
  for index, each_group in map.groups {
    var segments = 0
    each_group.each_segment((_, _) => { segments += 1 })
    size = each_group.memory_size()
    if written.has(index)
        and (segments > 2 or (segments == 2 and size > 50))
        and size > most_bytes {
      (best, most_bytes) = (index, size)
    }
  }

  best
}

test "the next group to rewrite is the largest that's worth rewriting" (seed: Int) {
  var rng = random.new(seed), map = AddressMap(test_capacity, 16), written = Set<Int>()
  var queue = RewriteQueue(map)
  for number in 0..40 {
    run = random_run(edit rng)
    map.learn(run, u32(number * run_spacing))
    if rng.chance(0.5) {
      queue.note_writes(run)
      for address in run { written.add(address / 256) }
    }

    if rng.chance(0.3) { continue }
    while map.compact_next() is some(index) { queue.rescore(index, map.groups[index]) }
    expect queue.next_to_rewrite(map) == slow_next_to_rewrite(map, written)
    if rng.chance(0.3) and queue.next_to_rewrite(map) is some(index) {
      queue.note_rewrite(index)
      written.swap_remove(index)
    }
  }
}

import bytes
import random
import sim

test "a group's header takes the memory that the report says" {
  // This many fill an allocation exactly, and the list's own header is lost in the division.
  groups = List.filled(1024, Group())
  expect bytes.memory_size(groups).map(size => size / 1024) == group_header_size
}

test "a group holds a point for every offset, and one segment replaces them all" {
  var full = Group()
  every_offset = List.filled_by(256, n => u8(n))
  for offset in every_offset {
    full.add(Line { origin: offset, slope: 256, base_page: u32(offset) * 7 }, [offset])
  }

  for offset in every_offset { expect full.guess(offset) == u32(offset) * 7 }
  expect full.bytes.size == 256 * 5

  full.add(Line { origin: 0, slope: 256, base_page: 5000 }, every_offset)
  for offset in every_offset { expect full.guess(offset) == u32(offset) + 5000 }
  expect full.bytes.size == 9
}

// A list only has to allocate for one more byte if it has no spare capacity.
fn Group.expect_no_spare_capacity(edit self) {
  expect sim.bytes_allocated(() => @bytes.reserve_exact(1)) > 0
  @bytes.shrink_to_fit()
  expect @memory_size() == 32 + @bytes.size
}

fn Group.add_members(edit self, members: [u8]) {
  @add(Line { origin: members[0], slope: 256, base_page: 1000 }, members)
}

test "a group holds no spare capacity after it grows or shrinks" {
  var group = Group()
  layers: List<List<u8>> = [[1], [2], [3], [4], [9], [1, 2, 3, 4], [1, 2, 3, 4], [2, 3, 4]]
  for members in layers {
    group.add_members(members)
    group.expect_no_spare_capacity()
  }

  group.flatten()
  group.expect_no_spare_capacity()
}

test "a group never holds spare capacity" (seed: Int) {
  var rng = random.new(seed), group = Group()
  for _ in 0..60 {
    if rng.chance(0.1) {
      group.flatten()
    } else {
      group.add_members(
        Set.of(List.filled_by(1 << rng.below(4), _ => u8(rng.below(24)))).keys().sorted()
      )
    }

    group.expect_no_spare_capacity()
  }
}

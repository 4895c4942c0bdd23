import random

// Checks that a cover reads back exactly, and returns its size.
fn round_trip(members: [u8]) -> Size {
  var packed = List<u8>()
  pack(Offsets.of(members), edit packed)
  packed_size = packed.size
  packed.extend([0xff, 0, 0x55])  // Stands for the next segment.

  var is_member = [false; 256]
  for member in members { is_member[member] = true }

  unpacked = unpack(packed)
  for offset in 0..256 {
    expect has(packed, u8(offset)) == is_member[offset]
    expect unpacked.has(u8(offset)) == is_member[offset]
  }

  expect size(packed) == packed_size
  packed_size
}

fn offsets_where(is_member: fn(Int) -> Bool) -> List<u8> {
  List.filled_by(256, n => u8(n)).filter(n => is_member(n))
}

test "each kind of set takes its shortest form" {
  expect round_trip([7]) == 3
  expect round_trip([0, 255]) == 3
  expect round_trip(offsets_where(_ => true)) == 3
  expect round_trip(offsets_where(n => n % 63 == 1)) == 3
  expect round_trip(offsets_where(n => n % 64 == 1)) == 3 + 2
  expect round_trip([3, 90, 91, 200, 250]) == 3 + 3
  expect round_trip(offsets_where(n => n < 64 or n >= 128)) == 3 + 2
  expect round_trip(offsets_where(n => 5 < n < 250 and n != 100)) == 3 + 2
  expect round_trip(offsets_where(n => n % 3 != 0)) == 3 + 32
}

test "members that only average out to a stride aren't taken for one" {
  expect round_trip([0, 9, 20, 30]) == 3 + 2
}

test "every set of offsets at the edges of words reads back" {
  edges: List<u8> = [0, 1, 63, 64, 65, 127, 128, 192, 254, 255]
  for bits in 1..1024 {
    var members = List<u8>()
    for i, edge in edges {
      if ((bits >> i) & 1) == 1 { members.push(edge) }
    }

    _ = round_trip(members)
  }
}

test "any set reads back, and takes no more than a bitmap" (seed: Int, member: u8) {
  var rng = random.new(seed), is_inside = false
  (run_size, gap_size) = (1 << rng.below(8), 1 << rng.below(8))
  members = offsets_where(n => {
    if rng.below(if is_inside { run_size } else { gap_size }) == 0 { is_inside = not is_inside }
    is_inside or n == member
  })

  expect round_trip(members) <= 3 + 32
}

// Sets of offsets within one group of addresses, as 256 bits.

pub type Offsets { words: [u64; 4] }

pub fn Offsets.new() -> Offsets { Offsets { words: [0; 4] } }

pub fn Offsets.of(offsets: [u8]) -> Offsets {
  var set = Offsets()
  for offset in offsets { set.add(offset) }
  set
}

// Every offset from `first` through `last`.
pub fn Offsets.range(first: u8, last: u8) -> Offsets {
  var set = Offsets()
  for i in 0..4 {
    set.words[i] = bits_from(first - i * 64) & ~bits_from(Int(last) + 1 - i * 64)
  }

  set
}

fn bits_from(start: Int) -> u64 {
  if start >= 64 { 0 } else { u64.max_value() <<% max(start, 0) }
}

pub fn Offsets.has(self, offset: u8) -> Bool { ((@words[offset / 64] >> (offset % 64)) & 1) == 1 }

pub fn Offsets.add(edit self, offset: u8) { @words[offset / 64] |= u64(1) << (offset % 64) }

pub fn Offsets.add_all(edit self, other: Offsets) {
  for i in 0..4 { @words[i] |= other.words[i] }
}

pub fn Offsets.toggle_all(edit self, other: Offsets) {
  for i in 0..4 { @words[i] ^= other.words[i] }
}

pub fn Offsets.without(self, other: Offsets) -> Offsets {
  var rest = Offsets()
  for i in 0..4 { rest.words[i] = @words[i] & ~other.words[i] }
  rest
}

pub fn Offsets.count(self) -> Int { @words.sum(word => word.count_ones()) }

pub fn Offsets.first(self) -> u8? {
  i = try @words.find_where(word => word != 0)
  u8(i * 64 + @words[i].trailing_zeros())
}

pub fn Offsets.last(self) -> u8? {
  i = try @words.find_last_where(word => word != 0)
  u8(i * 64 + 63 - @words[i].leading_zeros())
}

// Visits the members in ascending order.
pub inline fn Offsets.each(self, visit: fn(u8)) {
  for i in 0..4 {
    var word = @words[i]
    while word != 0 {
      decreases word

      visit(u8(i * 64 + word.trailing_zeros()))
      word &= word - 1
    }
  }
}

// The offsets that start a run of members, and those that come just after one.
pub fn Offsets.edges(self) -> Offsets {
  var edges = Offsets(), carry: u64 = 0
  for i in 0..4 {
    edges.words[i] = @words[i] ^ ((@words[i] <<% 1) | carry)
    carry = @words[i] >> 63
  }

  edges
}

// Offset n is bit n % 8 of byte n / 8.
pub fn Offsets.bitmap(self) -> [u8; 32] {
  var bitmap = [u8(0); 32]
  for i in 0..4 { bitmap.store_le64(i * 8, @words[i]) }
  bitmap
}

pub fn Offsets.from_bitmap(bitmap: [u8; 32]) -> Offsets {
  var set = Offsets()
  for i in 0..4 { set.words[i] = bitmap.load_le64(i * 8) }
  set
}

// Sets of offsets within one group of addresses, as 256 bits.

part proofs/offsets

// The addresses in a group, each of which has a one-byte offset.
pub const group_size = 256

pub type Offsets { words: [u64; 4] }

// The members that are less than `end`, in ascending order.
pub spec fn Offsets.members_below(self, end: Int) -> [u8] {
  require 0 <= end <= 256
  claim every offset: u8 { result.has(offset) == (offset < end and @has(offset)) }
  claim result.size <= end

  if end == 0 { return [] }
  @members_below(end - 1) + if @has(u8(end - 1)) { [u8(end - 1)] } else { [] }
}

pub spec fn Offsets.members(self) -> [u8] { @members_below(256) }

pub fn Offsets.new() -> Offsets {
  claim every offset: u8 { not result.has(offset) }

  Offsets { words: [0; 4] }
}

pub fn Offsets.of(offsets: [u8]) -> Offsets {
  claim every offset: u8 { result.has(offset) == offsets.has(offset) }

  var set = Offsets()
  for done, offset in offsets {
    invariant every other: u8 { set.has(other) == offsets[..done].has(other) }

    set.add(offset)
  }

  set
}

// Every offset from `first` through `last`.
pub fn Offsets.range(first: u8, last: u8) -> Offsets {
  claim every offset: u8 { result.has(offset) == (first <= offset <= last) }

  var set = Offsets()
  for i in 0..4 {
    set.words[i] = bits_from(first - i * 64) & ~bits_from(Int(last) + 1 - i * 64)
  }

  set
}

fn bits_from(start: Int) -> u64 {
  if start >= 64 { 0 } else { u64.max_value() <<% max(start, 0) }
}

pub fn Offsets.has(self, offset: u8) -> Bool { ((@words[offset / 64] >> (offset % 64)) & 1) == 1 }

pub fn Offsets.add(edit self, offset: u8) {
  claim every other: u8 { @has(other) == (other == offset or (old self).has(other)) }

  @words[offset / 64] |= u64(1) << (offset % 64)
}

pub fn Offsets.add_all(edit self, other: Offsets) {
  claim every offset: u8 {
    @has(offset) == ((old self).has(offset) or other.has(offset))
  }

  for i in 0..4 { @words[i] |= other.words[i] }
}

pub fn Offsets.toggle_all(edit self, other: Offsets) {
  claim every offset: u8 {
    @has(offset) == ((old self).has(offset) != other.has(offset))
  }

  for i in 0..4 { @words[i] ^= other.words[i] }
}

pub fn Offsets.without(self, other: Offsets) -> Offsets {
  claim every offset: u8 {
    result.has(offset) == (@has(offset) and not other.has(offset))
  }

  var rest = Offsets()
  for i in 0..4 { rest.words[i] = @words[i] & ~other.words[i] }
  rest
}

// The members from `first` through `last`.
pub fn Offsets.within(self, first: u8, last: u8) -> Offsets {
  claim every offset: u8 {
    result.has(offset) == (@has(offset) and first <= offset <= last)
  }

  var inside = Offsets.range(first, last)
  for i in 0..4 { inside.words[i] &= @words[i] }
  inside
}

pub fn Offsets.count(self) -> Int {
  claim result == @members().size

  proof {
    word_counts_its_members(self, 0, 64)
    word_counts_its_members(self, 1, 64)
    word_counts_its_members(self, 2, 64)
    word_counts_its_members(self, 3, 64)
  }

  @words.sum(word => word.count_ones())
}

pub fn Offsets.first(self) -> u8? {
  claim if result is some(first) { @has(first) }
  claim every offset: u8 {
    if @has(offset) { result is some(first) and first <= offset }
  }

  i = try @words.find_where(word => word != 0)
  u8(i * 64 + @words[i].trailing_zeros())
}

pub fn Offsets.last(self) -> u8? {
  claim if result is some(last) { @has(last) }
  claim every offset: u8 {
    if @has(offset) { result is some(last) and offset <= last }
  }

  i = try @words.find_last_where(word => word != 0)
  u8(i * 64 + 63 - @words[i].leading_zeros())
}

// Appends the members in ascending order.
pub fn Offsets.append_to(self, edit out: List<u8>) {
  claim out == old out + @members()

  for i in 0..4 {
    invariant out == old out + @members_below(i * 64)

    var word = @words[i]
    spec var passed = 0
    while word != 0 {
      // The word has lost its lowest `passed` bits, and those members have been appended.
      invariant 0 <= passed <= 64 and word == @words[i] & bits_from(passed)
      invariant out == old out + @members_below(i * 64 + passed)
      decreases word

      bit = word.trailing_zeros()
      proof lowest_bit_is_next(@words[i], word, passed)
      proof gap_adds_no_members(self, i * 64 + passed, i * 64 + bit)
      out.push(u8(i * 64 + bit))
      word &= word - 1
      spec passed = bit + 1
    }

    proof lowest_bit_is_next(@words[i], word, passed)
    proof gap_adds_no_members(self, i * 64 + passed, i * 64 + 64)
  }
}

// The offsets that start a run of members, and those that come just after one.
pub fn Offsets.edges(self) -> Offsets {
  claim every offset: u8 {
    result.has(offset) == (@has(offset) != (offset > 0 and @has(offset - 1)))
  }

  var edges = Offsets(), carry: u64 = 0
  for i in 0..4 {
    edges.words[i] = @words[i] ^ ((@words[i] <<% 1) | carry)
    carry = @words[i] >> 63
  }

  edges
}

// Offset n is bit n % 8 of byte n / 8.
pub fn Offsets.bitmap(self) -> [u8; 32] {
  claim every offset: u8 { has_bit(result[offset / 8], offset % 8) == @has(offset) }

  var bitmap = [u8(0); 32]
  for i in 0..4 { bitmap.store_le64(i * 8, @words[i]) }
  bitmap
}

pub fn Offsets.from_bitmap(bitmap: [u8; 32]) -> Offsets {
  claim every offset: u8 {
    result.has(offset) == has_bit(bitmap[offset / 8], offset % 8)
  }

  var set = Offsets()
  for i in 0..4 { set.words[i] = bitmap.load_le64(i * 8) }
  set
}

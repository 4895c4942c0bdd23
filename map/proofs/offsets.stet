part of offsets

proof fn one_more_bit(word: u64, n: Int) {
  require 0 <= n < 64
  claim (word & ~bits_from(n + 1)).count_ones()
    == (word & ~bits_from(n)).count_ones() + Int(has_bit(word, n))
}

proof fn word_counts_its_members(set: Offsets, i: Int, bits: Int) {
  require 0 <= i < 4, 0 <= bits <= 64
  decreases bits
  claim set.members_below(i * 64 + bits).size
    == set.members_below(i * 64).size + (set.words[i] & ~bits_from(bits)).count_ones()

  if bits > 0 {
    word_counts_its_members(set, i, bits - 1)
    one_more_bit(set.words[i], bits - 1)
  }
}

proof fn lowest_bit_is_next(whole: u64, rest: u64, passed: Int) {
  require 0 <= passed <= 64, rest == whole & bits_from(passed)

  spec bit = rest.trailing_zeros()
  claim passed <= bit
  claim every k in 0..64 {
    if passed <= k < bit { not has_bit(whole, k) }
  }

  claim if rest != 0 {
    has_bit(whole, bit) and rest & (rest - 1) == whole & bits_from(bit + 1)
  }
}

proof fn gap_adds_no_members(set: Offsets, start: Int, end: Int) {
  require 0 <= start <= end <= 256
  require every offset: u8 {
    if start <= offset < end { not set.has(offset) }
  }

  decreases end
  claim set.members_below(end) == set.members_below(start)

  if start < end { gap_adds_no_members(set, start, end - 1) }
}

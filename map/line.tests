test "every regular stride takes one line, which never misses" {
  max_miss: u8 = each(0, 4, 255)
  for stride in 1..256 {
    for count in 1..=255 / stride + 1 {
      offsets = List.filled_by(count, i => u8(i * stride))
      found = fit(offsets, 1000, Span { first: 0, last: 2000 }, max_miss)
      expect found.count == count
      for i, offset in offsets { expect found.line.page_at(offset) == 1000 + i }
    }
  }
}

test "a larger max_miss lets a line serve more offsets" {
  offsets: List<u8> = [0, 1, 2, 3, 8, 9, 10, 11, 60, 61]
  span = Span { first: 0, last: 9 }
  expect fit(offsets, 0, span, 0).count == 4
  expect fit(offsets, 0, span, 1).count == 8
  expect fit(offsets, 0, span, 6).count == 10
}

test "guesses are within max_miss and the run, up to the last page that there can be" (
  drawn: List<u8>,
  extra: u8,
  max_miss: u8,
) {
  offsets = Set.of(drawn + [extra]).keys().sorted()
  last_page = u32.max_value()
  first_page = u32(last_page - offsets.size + 1)
  found = fit(offsets, first_page, Span { first: first_page, last: last_page }, max_miss)
  expect found.count >= min(2, offsets.size)
  for i, offset in offsets[..found.count] {
    guess = found.line.page_at(offset)
    expect (guess - (first_page + i)).abs() <= max_miss
    expect first_page <= guess <= last_page
  }
}

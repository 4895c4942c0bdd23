import bytes

test "a group's header takes the memory that the report says" {
  // This many fill an allocation exactly, and the list's own header is lost in the division.
  groups = List.filled(1024, Group())
  expect bytes.memory_size(groups).map(size => size / 1024) == group_header_size
}

test "a group holds a point for every offset, and one segment replaces them all" {
  var full = Group()
  every_offset = List.filled_by(256, n => u8(n))
  for offset in every_offset {
    full.add(Line { origin: offset, slope: 256, base_page: u32(offset) * 7 }, [offset])
  }

  for offset in every_offset { expect full.guess(offset) == u32(offset) * 7 }
  expect full.bytes.size == 256 * 5

  full.add(Line { origin: 0, slope: 256, base_page: 5000 }, every_offset)
  for offset in every_offset { expect full.guess(offset) == u32(offset) + 5000 }
  expect full.bytes.size == 9
}

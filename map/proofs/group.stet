// What a group's bytes mean, and the lemmas that follow that through each edit.

part of group

spec fn number_at(bytes: [u8], at: Int) -> Int {
  require 0 <= at <= bytes.size - page_number_size

  bytes[at] + 256 * (bytes[at + 1] + 256 * (bytes[at + 2] + 256 * Int(bytes[at + 3])))
}

// Long segments

spec fn line_at(segment: [u8], offset: u8) -> Int {
  require segment.size >= line_size

  number_at(segment, 2) + ((Int(offset) - segment[0]) * (segment[1] + 1) + 128) / 256
}

// The page that one segment predicts, or nothing if it doesn't cover the offset.
spec fn prediction_of(segment: [u8], offset: u8) -> [Int] {
  opaque

  claim result.size <= 1

  if segment.size >= line_size and cover.covers(segment[line_size..], offset) {
    [line_at(segment, offset)]
  } else {
    []
  }
}

spec fn is_long_segment(segment: [u8]) -> Bool {
  segment.size >= line_size and cover.is_cover(segment[line_size..]) and every offset: u8 {
    if cover.covers(segment[line_size..], offset) {
      0 <= line_at(segment, offset) <= u32.max_value()
    }
  }
}

// Where the first segment ends.
spec fn first_size(bytes: [u8]) -> Int {
  claim 0 <= result <= bytes.size and (result > 0 or bytes.size == 0)

  if bytes.size < line_size + 3 { return bytes.size }
  min(line_size + cover.stated_size(bytes[line_size..]), bytes.size)
}

spec fn are_long_segments(bytes: [u8]) -> Bool {
  decreases bytes.size

  bytes.size == 0
    or is_long_segment(bytes[..first_size(bytes)]) and are_long_segments(bytes[first_size(bytes)..])
}

spec fn long_segments_in(bytes: [u8]) -> Int {
  decreases bytes.size

  if bytes.size == 0 { 0 } else { 1 + long_segments_in(bytes[first_size(bytes)..]) }
}

spec fn predictions_in(bytes: [u8], offset: u8) -> [Int] {
  decreases bytes.size

  if bytes.size == 0 { return [] }
  prediction_of(bytes[..first_size(bytes)], offset)
    + predictions_in(bytes[first_size(bytes)..], offset)
}

// What the code finds when it reads a segment without cutting off those that follow.
proof fn first_long_segment(bytes: [u8]) {
  require are_long_segments(bytes), bytes.size > 0

  spec size = first_size(bytes)
  claim is_long_segment(bytes[..size]) and are_long_segments(bytes[size..])
  claim bytes.size >= line_size + 3 and size == line_size + cover.stated_size(bytes[line_size..])
  claim cover.leading(bytes[line_size..]) == bytes[..size][line_size..]
  claim every offset: u8 { line_at(bytes, offset) == line_at(bytes[..size], offset) }
  claim every offset: u8 {
    predictions_in(bytes, offset)
      == prediction_of(bytes[..size], offset) + predictions_in(bytes[size..], offset)
  }
}

proof fn one_long_segment(segment: [u8]) {
  require is_long_segment(segment)
  claim are_long_segments(segment) and cover.leading(segment[line_size..]) == segment[line_size..]
  claim every offset: u8 {
    predictions_in(segment, offset) == prediction_of(segment, offset)
  }
}

proof fn long_segments_join(upper: [u8], lower: [u8]) {
  require are_long_segments(upper), are_long_segments(lower)
  decreases upper.size
  claim are_long_segments(upper + lower)
  claim every offset: u8 {
    predictions_in(upper + lower, offset)
      == predictions_in(upper, offset) + predictions_in(lower, offset)
  }

  if upper.size > 0 {
    size = first_size(upper)
    long_segments_join(upper[size..], lower)
  }
}

// Points. Each of these takes a group's bytes and its number of points.

spec fn offset_bytes(bytes: [u8], count: Int) -> [u8] {
  require 0 <= count * point_size <= bytes.size

  bytes[count * page_number_size..count * point_size]
}

spec fn long_segment_bytes(bytes: [u8], count: Int) -> [u8] {
  require 0 <= count * point_size <= bytes.size

  bytes[count * point_size..]
}

spec fn page_of_point(bytes: [u8], count: Int, point: Int) -> Int {
  require 0 <= point < count, count * point_size <= bytes.size

  number_at(bytes, (count - point - 1) * page_number_size)
}

spec fn point_in(bytes: [u8], count: Int, offset: u8) -> [Int] {
  require 0 <= count * point_size <= bytes.size
  claim result.size == Int(offset_bytes(bytes, count).has(offset))

  point = offset_bytes(bytes, count).find(offset) else return []
  [page_of_point(bytes, count, point)]
}

spec fn pages_for(points: [(u8, u32)], offset: u8) -> [Int] {
  last = points.last() else return []
  pages_for(points[..points.size - 1], offset) + if last.0 == offset { [Int(last.1)] } else { [] }
}

proof fn points_ignore_long_segments(before: [u8], after: [u8], count: Int) {
  require 0 <= count * point_size <= min(before.size, after.size)
  require before[..count * point_size] == after[..count * point_size]
  claim offset_bytes(after, count) == offset_bytes(before, count)
  claim every offset: u8 {
    point_in(after, count, offset) == point_in(before, count, offset)
  }
}

proof fn point_is_replaced(before: [u8], after: [u8], count: Int, point: Int) {
  spec at = (count - point - 1) * page_number_size

  require 0 <= point < count, count * point_size <= before.size, after.size == before.size
  require has_no_repeats(offset_bytes(before, count))
  require every i in 0..before.size { at <= i < at + page_number_size or after[i] == before[i] }

  claim offset_bytes(after, count) == offset_bytes(before, count)
  claim long_segment_bytes(after, count) == long_segment_bytes(before, count)
  claim every offset: u8 {
    point_in(after, count, offset)
      == if offset == offset_bytes(before, count)[point] {
        [number_at(after, at)]
      } else {
        point_in(before, count, offset)
      }
  }
}

proof fn point_is_added(before: [u8], after: [u8], count: Int, point: [u8]) {
  spec at = count * page_number_size

  require 0 <= count * point_size <= before.size, point.size == point_size
  require after == before[..at] + point + before[at..]
  require has_no_repeats(offset_bytes(before, count)), not offset_bytes(before, count).has(point[4])

  claim count < 256 and has_no_repeats(offset_bytes(after, count + 1))
  claim long_segment_bytes(after, count + 1) == long_segment_bytes(before, count)
  claim every offset: u8 {
    point_in(after, count + 1, offset)
      == if offset == point[4] { [number_at(point, 0)] } else { point_in(before, count, offset) }
  }

  pigeonhole_in_range(offset_bytes(after, count + 1), offset => Int(offset), 0, 256)
}

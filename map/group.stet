// The segments of one group of 256 addresses, packed into a single list of bytes:
//
//     points' pages, oldest first | points' offsets, newest first | long segments, newest first
//
// A segment is either a point or a long segment.
//
// A point has one address, and is what README.md calls a lone page. It takes five bytes, whose two
// halves meet in the middle, so adding one is a single insertion, and finding one is a byte search.
// Points lie above all long segments, so a new segment removes the points that it covers.
//
// A long segment has two addresses or more. It's a line followed by its cover:
//
//     origin | slope - 1 | base page (4 bytes) | cover (3 to 35 bytes)

part proofs/group

import ./cover
import ./line { Line, slope_scale }
import ./offsets { Offsets }
import ../order { has_no_repeats }

const page_number_size = 4
const point_size = page_number_size + 1
const line_size = 2 + page_number_size

// `bytes` is never left with spare capacity, so that its size is the memory that it holds.
pub type Group { bytes: List<u8>, point_count: u16, pages_since_flatten: u32 }
  claim @bytes.size >= @point_count * point_size
  claim are_long_segments(long_segment_bytes(@bytes, @point_count))
  claim has_no_repeats(offset_bytes(@bytes, @point_count))

// The page that each segment which covers this offset predicts for it, from the top layer down.
pub spec fn Group.predictions(self, offset: u8) -> [Int] {
  @point_prediction(offset) + @lower_predictions(offset)
}

spec fn Group.point_prediction(self, offset: u8) -> [Int] { point_in(@bytes, @point_count, offset) }

// Those of the long segments.
pub spec fn Group.lower_predictions(self, offset: u8) -> [Int] {
  predictions_in(long_segment_bytes(@bytes, @point_count), offset)
}

// How many segments the group has, of both kinds.
pub spec fn Group.segments(self) -> Int {
  @point_count + long_segments_in(long_segment_bytes(@bytes, @point_count))
}

// What's left of an offset's predictions when the hidden ones are dropped.
pub spec fn top(predictions: [Int]) -> [Int] {
  if predictions.size == 0 { [] } else { [predictions[0]] }
}

// The line predicts a page number that fits in 32 bits.
pub spec fn is_in_range(fitted: Line, offset: u8) -> Bool {
  0 <= fitted.page_at(offset) <= u32.max_value()
}

// What a Group itself takes in a 64-bit build: a list's three words, and one for the counts.
const group_header_size = 32

pub fn Group.new() -> Group {
  claim every offset: u8 { result.predictions(offset) == [] }

  Group { bytes: [], point_count: 0, pages_since_flatten: 0 }
}

pub fn Group.memory_size(self) -> Int { group_header_size + @bytes.size }

// Points count as segments.
pub fn Group.segment_count(self) -> Int {
  claim result == @segments()

  var count = Int(@point_count), rest = @bytes[@long_segments_start()..]
  while not rest.is_empty() {
    invariant are_long_segments(rest) and count + long_segments_in(rest) == @segments()
    decreases rest.size

    rest = rest[long_segment_size(rest)..]
    count += 1
  }

  count
}

// The page that the newest segment to cover this offset predicts for it.
pub fn Group.guess(self, offset: u8) -> u32? {
  claim top(@predictions(offset)) == if result is some(page) { [Int(page)] } else { [] }

  if @find_point(offset) is some(point) { return @bytes.load_le32(@page_position(point)) }

  var rest = @bytes[@long_segments_start()..]
  while not rest.is_empty() {
    invariant are_long_segments(rest) and predictions_in(rest, offset) == @predictions(offset)
    decreases rest.size

    proof first_long_segment(rest)
    if cover.has(rest[line_size..], offset) { return u32(unpack_line(rest).page_at(offset)) }
    rest = rest[long_segment_size(rest)..]
  }

  none
}

// Lays a segment over all of the others.
pub fn Group.add(edit self, fitted: Line, members: [u8]) {
  require not members.is_empty()
  proved require every offset in members { is_in_range(fitted, offset) }
  claim every offset: u8 {
    @predictions(offset)
      == if members.has(offset) {
        [fitted.page_at(offset)] + (old self).lower_predictions(offset)
      } else {
        (old self).predictions(offset)
      }
  }

  if members is [offset] {
    @put_point(offset, u32(fitted.page_at(offset)))
    return
  }

  covered = Offsets.of(members)
  var packed = List<u8>()
  pack_long_segment(fitted, covered, edit packed)
  @remove_points(covered)
  spec before = @bytes
  insert(edit @bytes, @long_segments_start(), packed)
  proof long_segments_join(packed, long_segment_bytes(before, @point_count))
  prove long_segment_bytes(@bytes, @point_count)
    == packed + long_segment_bytes(before, @point_count)
  proof points_ignore_long_segments(before, @bytes, @point_count)
}

// Counts the pages that were just added, and flattens the group once they come to `limit`.
pub fn Group.flatten_if_due(edit self, added: Size, limit: u32) {
  claim every offset: u8 {
    @predictions(offset) == (old self).predictions(offset)
      or @predictions(offset) == top((old self).predictions(offset))
  }

  pages = @pages_since_flatten + added
  if pages >= limit { @flatten() } else { @pages_since_flatten = u32(pages) }
}

// Cuts out of each segment what newer ones hide, and drops those with nothing left. Lines aren't
// fitted again, since fitting a line to guesses would add a second error to the first.
pub fn Group.flatten(edit self) {
  claim every offset: u8 { @predictions(offset) == top((old self).predictions(offset)) }

  var hidden = Offsets.of(@point_offsets()), kept = List<u8>(), new_points = List<(u8, u32)>()
  var rest = @bytes[@long_segments_start()..]
  while not rest.is_empty() {
    invariant are_long_segments(rest) and are_long_segments(kept)

    // A hidden offset has just its top prediction, in one of three places. Any other's is to come.
    invariant every offset: u8 {
      so_far =
        @point_prediction(offset) + pages_for(new_points, offset) + predictions_in(kept, offset)
      so_far.size == Int(hidden.has(offset))
        and top(@predictions(offset))
          == if hidden.has(offset) { so_far } else { top(predictions_in(rest, offset)) }
    }

    decreases rest.size

    segment = rest[..long_segment_size(rest)]
    rest = rest[segment.size..]
    keep_visible(segment, edit hidden, edit kept, edit new_points)
  }

  @bytes.truncate(@long_segments_start())
  @put_points(new_points)
  @bytes.extend(kept)
  @bytes.shrink_to_fit()
  @pages_since_flatten = 0
}

// Adds what isn't hidden of a long segment to `kept`, or to `points` if that's one offset. All of
// the segment is hidden after that.
fn keep_visible(
  segment: [u8],
  edit hidden: Offsets,
  edit kept: List<u8>,
  edit points: List<(u8, u32)>,
) {
  proved require is_long_segment(segment) and are_long_segments(kept)
  claim are_long_segments(kept)
  claim every offset: u8 {
    hidden.has(offset) == ((old hidden).has(offset) or prediction_of(segment, offset).size > 0)
  }

  claim every offset: u8 {
    added = if (old hidden).has(offset) { [] } else { prediction_of(segment, offset) }
    (pages_for(points, offset) == pages_for(old points, offset)
        and predictions_in(kept, offset) == predictions_in(old kept, offset) + added)
      or (pages_for(points, offset) == pages_for(old points, offset) + added
        and predictions_in(kept, offset) == predictions_in(old kept, offset))
  }

  proof one_long_segment(segment)
  covered = cover.unpack(segment[line_size..])
  visible = covered.without(hidden)
  hidden.add_all(covered)

  fitted = unpack_line(segment)
  prove every offset: u8 {
    prediction_of(segment, offset)
      == if covered.has(offset) { [fitted.page_at(offset)] } else { [] }
  }

  if visible == covered {
    proof long_segments_join(kept, segment)
    kept.extend(segment)
  } else if visible.count() > 1 {
    prove visible.has(visible.members()[0])
    pack_long_segment(fitted, visible, edit kept)
  } else if visible.first() is some(offset) {
    prove every other: u8 { visible.has(other) == (other == offset) }
    points.push((offset, u32(fitted.page_at(offset))))
  }
}

// Visits each segment's line and cover, from the top layer down.
pub fn Group.each_segment(self, visit: fn(Line, Offsets)) {
  for point, offset in @point_offsets() {
    base_page = @bytes.load_le32(@page_position(point))
    visit(Line { origin: offset, slope: slope_scale, base_page }, Offsets.of([offset]))
  }

  var rest = @bytes[@long_segments_start()..]
  while not rest.is_empty() {
    decreases rest.size

    visit(unpack_line(rest), cover.unpack(rest[line_size..]))
    rest = rest[long_segment_size(rest)..]
  }
}

fn Group.offsets_start(self) -> Size { Int(@point_count) * page_number_size }

fn Group.long_segments_start(self) -> Size { @offsets_start() + @point_count }

fn Group.point_offsets(self) -> [u8] { @bytes[@offsets_start()..@long_segments_start()] }

// A point is known by its position in `point_offsets`.
fn Group.find_point(self, offset: u8) -> Int? { @point_offsets().find(offset) }

fn Group.page_position(self, point: Size) -> Size {
  @offsets_start() - (point + 1) * page_number_size
}

fn Group.put_point(edit self, offset: u8, page: u32) {
  claim long_segment_bytes(@bytes, @point_count) == long_segment_bytes(old @bytes, old @point_count)
  claim every other: u8 {
    @point_prediction(other)
      == if other == offset { [Int(page)] } else { (old self).point_prediction(other) }
  }

  if @find_point(offset) is some(point) {
    @bytes.store_le32(@page_position(point), page)
    proof point_is_replaced(old @bytes, @bytes, @point_count, point)
    return
  }

  var packed = [offset; point_size]
  packed.store_le32(0, page)
  insert(edit @bytes, @offsets_start(), packed)
  proof point_is_added(old @bytes, @bytes, @point_count, packed)
  @point_count += 1
}

fn Group.put_points(edit self, points: [(u8, u32)]) {
  claim long_segment_bytes(@bytes, @point_count) == long_segment_bytes(old @bytes, old @point_count)
  claim every offset: u8 {
    pages = (old self).point_prediction(offset) + pages_for(points, offset)
    if pages.size <= 1 { @point_prediction(offset) == pages }
  }

  for point in points { @put_point(point.0, point.1) }
}

fn Group.remove_points(edit self, covered: Offsets) {
  claim long_segment_bytes(@bytes, @point_count) == long_segment_bytes(old @bytes, old @point_count)
  claim every offset: u8 {
    @point_prediction(offset)
      == if covered.has(offset) { [] } else { (old self).point_prediction(offset) }
  }

  if not @point_offsets().any(offset => covered.has(offset)) { return }

  for point in reverse 0..@point_count {
    invariant every i in point..@point_count {
      not covered.has(offset_bytes(@bytes, @point_count)[i])
    }

    invariant every offset: u8 {
      covered.has(offset) or @point_prediction(offset) == (old self).point_prediction(offset)
    }

    if covered.has(@point_offsets()[point]) { @remove_point(point) }
  }

  @bytes.shrink_to_fit()
}

fn Group.remove_point(edit self, point: Size) {
  require point < @point_count
  spec offsets = offset_bytes(old @bytes, old @point_count)
  claim @point_count == old @point_count - 1
  claim long_segment_bytes(@bytes, @point_count) == long_segment_bytes(old @bytes, old @point_count)
  claim offset_bytes(@bytes, @point_count) == offsets.without(point)
  claim every offset: u8 {
    offset == offsets[point] or @point_prediction(offset) == (old self).point_prediction(offset)
  }

  page_position = @page_position(point)
  @bytes.remove(@offsets_start() + point)
  @bytes.remove_range(page_position, page_position + page_number_size)
  @point_count -= 1
}

fn pack_long_segment(fitted: Line, covered: Offsets, edit out: List<u8>) {
  proved require are_long_segments(out) and covered.first() is not none
  proved require every offset: u8 {
    if covered.has(offset) { is_in_range(fitted, offset) }
  }

  claim are_long_segments(out)
  claim every offset: u8 {
    predictions_in(out, offset)
      == predictions_in(old out, offset)
        + if covered.has(offset) { [fitted.page_at(offset)] } else { [] }
  }

  out.push(fitted.origin)
  out.push(u8(fitted.slope - 1))
  out.put_le32(fitted.base_page)
  cover.pack(covered, edit out)

  spec segment = out[old out.size..]
  prove out == old out + segment
  prove segment[line_size..] == out[old out.size + line_size..]
  prove number_at(segment, 2) == fitted.base_page
  prove every offset: u8 { line_at(segment, offset) == fitted.page_at(offset) }
  proof one_long_segment(segment)
  proof long_segments_join(old out, segment)
}

fn unpack_line(packed: [u8]) -> Line {
  require packed.size >= line_size
  claim every offset: u8 { result.page_at(offset) == line_at(packed, offset) }

  Line { origin: packed[0], slope: Int(packed[1]) + 1, base_page: packed.load_le32(2) }
}

fn long_segment_size(packed: [u8]) -> Size { line_size + cover.size(packed[line_size..]) }

fn insert(edit bytes: List<u8>, at: Size, more: [u8]) {
  require at <= bytes.size
  claim bytes == (old bytes)[..at] + more + (old bytes)[at..]

  moved = bytes.size - at
  bytes.reserve_exact(more.size)
  bytes.grow_by(more.size, 0)
  bytes.copy_items(at, at + more.size, moved)
  bytes[at..at + more.size].copy_from(more)
}

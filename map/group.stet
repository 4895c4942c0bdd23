// The segments of one group of 256 addresses, packed into a single list of bytes:
//
//     points' pages, oldest first | points' offsets, newest first | segments, newest first
//
// A point is a segment with one address, and takes five bytes. Its two halves meet in the middle,
// so adding one is a single insertion, and finding one is a byte search. Points lie above all other
// segments, so a new segment removes the points that it covers.
//
// Any other segment is a line followed by its cover:
//
//     origin | slope - 1 | base page (4 bytes) | cover (3 to 35 bytes)

import ./cover
import ./line { Line }
import ./offsets { Offsets }

const page_number_size = 4
const line_size = 2 + page_number_size

// `bytes` is never left with spare capacity, so that its size is the memory that it holds.
pub type Group { bytes: List<u8>, point_count: u16, pages_since_flatten: u32 }

// What a Group itself takes in a 64-bit build: a list's three words, and one for the counts.
const group_header_size = 32

pub fn Group.new() -> Group { Group { bytes: [], point_count: 0, pages_since_flatten: 0 } }

pub fn Group.memory_size(self) -> Int { group_header_size + @bytes.size }

// The page that the newest segment to cover this offset predicts for it.
pub fn Group.guess(self, offset: u8) -> u32? {
  if @find_point(offset) is some(point) { return @bytes.load_le32(@page_position(point)) }

  var rest = @bytes[@segments_start()..]
  while not rest.is_empty() {
    decreases rest.size

    if cover.has(rest[line_size..], offset) { return u32(unpack_line(rest).page_at(offset)) }
    rest = rest[segment_size(rest)..]
  }

  none
}

// Lays a segment over all of the others.
pub fn Group.add(edit self, fitted: Line, members: [u8]) {
  if members is [offset] {
    @put_point(offset, u32(fitted.page_at(offset)))
    return
  }

  covered = Offsets.of(members)
  var packed = List<u8>()
  pack_segment(fitted, covered, edit packed)
  @remove_points(covered)
  insert(edit @bytes, @segments_start(), packed)
}

// Counts the pages that were just added, and flattens the group once they come to `limit`.
pub fn Group.flatten_if_due(edit self, added: Size, limit: u32) {
  pages = @pages_since_flatten + added
  if pages >= limit { @flatten() } else { @pages_since_flatten = u32(pages) }
}

// Cuts out of each segment what newer ones hide, and drops those with nothing left. Lines aren't
// fitted again, since fitting a line to guesses would add a second error to the first.
pub fn Group.flatten(edit self) {
  var hidden = Offsets.of(@point_offsets()), kept = List<u8>(), new_points = List<(u8, u32)>()
  var rest = @bytes[@segments_start()..]
  while not rest.is_empty() {
    decreases rest.size

    segment = rest[..segment_size(rest)]
    rest = rest[segment.size..]
    covered = cover.unpack(segment[line_size..])
    visible = covered.without(hidden)
    hidden.add_all(covered)

    fitted = unpack_line(segment)
    if visible == covered {
      kept.extend(segment)
    } else if visible.count() > 1 {
      pack_segment(fitted, visible, edit kept)
    } else if visible.first() is some(offset) {
      new_points.push((offset, u32(fitted.page_at(offset))))
    }
  }

  @bytes.truncate(@segments_start())
  for (offset, page) in new_points { @put_point(offset, page) }
  @bytes.extend(kept)
  @bytes.shrink_to_fit()
  @pages_since_flatten = 0
}

// Visits each segment's line and cover, from the top layer down.
pub fn Group.each_segment(self, visit: fn(Line, Offsets)) {
  for point, offset in @point_offsets() {
    base_page = @bytes.load_le32(@page_position(point))
    visit(Line { origin: offset, slope: 256, base_page }, Offsets.of([offset]))
  }

  var rest = @bytes[@segments_start()..]
  while not rest.is_empty() {
    decreases rest.size

    visit(unpack_line(rest), cover.unpack(rest[line_size..]))
    rest = rest[segment_size(rest)..]
  }
}

fn Group.offsets_start(self) -> Size { Int(@point_count) * page_number_size }

fn Group.segments_start(self) -> Size { @offsets_start() + @point_count }

fn Group.point_offsets(self) -> [u8] { @bytes[@offsets_start()..@segments_start()] }

// A point is known by its position in `point_offsets`.
fn Group.find_point(self, offset: u8) -> Int? { @point_offsets().find(offset) }

fn Group.page_position(self, point: Size) -> Size {
  @offsets_start() - (point + 1) * page_number_size
}

fn Group.put_point(edit self, offset: u8, page: u32) {
  if @find_point(offset) is some(point) {
    @bytes.store_le32(@page_position(point), page)
    return
  }

  var packed = [offset; page_number_size + 1]
  packed.store_le32(0, page)
  insert(edit @bytes, @offsets_start(), packed)
  @point_count += 1
}

fn Group.remove_points(edit self, covered: Offsets) {
  if not @point_offsets().any(offset => covered.has(offset)) { return }

  for point in reverse 0..@point_count {
    if not covered.has(@point_offsets()[point]) { continue }

    page_position = @page_position(point)
    @bytes.remove(@offsets_start() + point)
    @bytes.remove_range(page_position, page_position + page_number_size)
    @point_count -= 1
  }

  @bytes.shrink_to_fit()
}

fn pack_segment(fitted: Line, covered: Offsets, edit out: List<u8>) {
  out.push(fitted.origin)
  out.push(u8(fitted.slope - 1))
  out.put_le32(fitted.base_page)
  cover.pack(covered, edit out)
}

fn unpack_line(packed: [u8]) -> Line {
  Line { origin: packed[0], slope: Int(packed[1]) + 1, base_page: packed.load_le32(2) }
}

fn segment_size(packed: [u8]) -> Size { line_size + cover.size(packed[line_size..]) }

fn insert(edit bytes: List<u8>, at: Size, more: [u8]) {
  moved = bytes.size - at
  bytes.reserve_exact(more.size)
  bytes.grow_by(more.size, 0)
  bytes.copy_items(at, at + more.size, moved)
  bytes[at..at + more.size].copy_from(more)
}

// Packs a segment's cover, which is the exact set of offsets that it answers for. A range wouldn't
// do, since an offset between two members may belong to an older segment, or be unwritten.
//
//     first offset | last offset | form (2 bits), number (6 bits) | payload
//
// The number is the payload's size, except in a stride, which has no payload. Each function that
// reads a cover takes bytes that begin with one, and ignores whatever follows it.

import ./offsets { Offsets }

// - stride: every nth offset, where n is the number.
// - members: the payload lists the members between the first and the last.
// - gaps: the payload has a pair for each gap, with its start and the member that ends it.
// - bitmap: the payload is the bytes of the set's bitmap, from the first member's to the last's.
type Form = stride | members | gaps | bitmap

const header_size = 3
const max_number = 63

// Appends a set that isn't empty, in whichever form is shortest.
pub fn pack(set: Offsets, edit out: List<u8>) {
  first = set.first() else panic("a segment covers something")
  last = set.last() else panic("a segment covers something")
  if stride_of(set, first, last) is some(stride) and stride <= max_number {
    out.extend(header(first, last, :stride, stride))
    return
  }

  inner = set.without(Offsets.of([first, last]))
  edges = set.edges().within(first, last).without(Offsets.of([first]))
  (members_size, gaps_size) = (inner.count(), edges.count())
  bitmap_size = Int(last / 8) - first / 8 + 1

  if bitmap_size <= min(members_size, gaps_size) {
    out.extend(header(first, last, :bitmap, bitmap_size))
    out.extend(set.bitmap()[first / 8..last / 8 + 1])
  } else if members_size <= gaps_size {
    out.extend(header(first, last, :members, members_size))
    inner.append_to(edit out)
  } else {
    out.extend(header(first, last, :gaps, gaps_size))
    edges.append_to(edit out)
  }
}

pub fn unpack(packed: [u8]) -> Offsets {
  require starts_with_cover(packed)

  (first, last) = (packed[0], packed[1])
  match form(packed) {
    :stride => every_nth(first, last, number(packed))
    :members => {
      var set = Offsets.of(payload(packed))
      set.add(first)
      set.add(last)
      set
    }
    :gaps => {
      var set = Offsets.range(first, last)
      for edge in payload(packed) { set.toggle_all(Offsets.range(edge, last)) }
      set
    }
    :bitmap => {
      var bitmap = [u8(0); 32]
      bitmap[first / 8..last / 8 + 1].copy_from(payload(packed))
      Offsets.from_bitmap(bitmap)
    }
  }
}

// Tests one offset without unpacking the rest.
pub inline fn has(packed: [u8], offset: u8) -> Bool {
  require starts_with_cover(packed)

  (first, last) = (packed[0], packed[1])
  if offset < first or offset > last { return false }

  match form(packed) {
    :stride => (offset - first) % number(packed) == 0
    :members => offset == first or offset == last or payload(packed).has(offset)
    :gaps => payload(packed).count(edge => edge <= offset) % 2 == 0
    :bitmap => ((payload(packed)[offset / 8 - first / 8] >> (offset % 8)) & 1) == 1
  }
}

// How many bytes the cover takes.
pub fn size(packed: [u8]) -> Size {
  require packed.size >= header_size

  header_size + if form(packed) is :stride { 0 } else { Int(number(packed)) }
}

inline fn starts_with_cover(packed: [u8]) -> Bool {
  if packed.size < header_size or packed.size < size(packed) { return false }

  (first, last) = (packed[0], packed[1])
  first <= last and match form(packed) {
    :stride => number(packed) > 0
    :members | :gaps => true
    :bitmap => number(packed) == last / 8 - first / 8 + 1
  }
}

fn header(first: u8, last: u8, kind: Form, low_bits: Int) -> [u8; header_size] {
  require 0 <= low_bits <= max_number

  [first, last, u8(Int(kind) * 64 + low_bits)]
}

fn form(packed: [u8]) -> Form { Form.all[packed[2] / 64] }

fn number(packed: [u8]) -> u8 { packed[2] % 64 }

fn payload(packed: [u8]) -> [u8] { packed[header_size..size(packed)] }

// The distance between members, if they're evenly spaced.
fn stride_of(set: Offsets, first: u8, last: u8) -> u8? {
  if first == last { return 1 }

  span = last - first
  steps = u8(set.count() - 1)
  if span % steps == 0 and set == every_nth(first, last, span / steps) {
    span / steps
  } else {
    none
  }
}

fn every_nth(first: u8, last: u8, stride: u8) -> Offsets {
  require first <= last and stride > 0

  if stride == 1 { return Offsets.range(first, last) }

  var set = Offsets()
  for step in 0..=(last - first) / stride { set.add(first + step * stride) }
  set
}

// Packs a segment's cover, which is the exact set of offsets that it answers for. A range wouldn't
// do, since an offset between two members may belong to an older segment, or be unwritten.
//
//     first offset | last offset | form (2 bits), number (6 bits) | payload
//
// The number is the payload's size, except in a stride, which has no payload. Each function that
// reads a cover takes bytes that begin with one, and ignores whatever follows it.

part proofs/cover

import ./offsets { Offsets }

// - stride: every nth offset, where n is the number.
// - members: the payload lists the members between the first and the last.
// - gaps: the payload has a pair for each gap, with its start and the member that ends it.
// - bitmap: the payload is the bytes of the set's bitmap, from the first member's to the last's.
type Form = stride | members | gaps | bitmap

const header_size = 3
const max_number = 63

// The size that a header gives for its cover.
pub spec fn stated_size(packed: [u8]) -> Int {
  require packed.size >= header_size
  claim header_size <= result <= header_size + max_number

  header_size + if packed[2] / 64 == 0 { 0 } else { packed[2] % 64 }
}

// These bytes are one whole cover, with nothing after it.
pub spec fn is_cover(packed: [u8]) -> Bool {
  packed.size >= header_size
    and packed.size == stated_size(packed)
    and packed[0] <= packed[1]
    and packed[2] != 0
    and (packed[2] / 64 != 3 or packed[2] % 64 == packed[1] / 8 - packed[0] / 8 + 1)
}

// What a cover means. The arms are the cases of Form, in order.
pub spec fn covers(packed: [u8], offset: u8) -> Bool {
  opaque

  if not is_cover(packed) { return false }
  (first, last, rest) = (packed[0], packed[1], packed[header_size..])
  first <= offset <= last and match packed[2] / 64 {
    0 => (offset - first) % packed[2] == 0
    1 => offset == first or offset == last or rest.has(offset)
    2 => edges_up_to(rest, offset) % 2 == 0
    else => has_bit(rest[offset / 8 - first / 8], offset % 8)
  }
}

spec fn edges_up_to(edges: [u8], offset: u8) -> Int { edges.count(edge => edge <= offset) }

// The cover that these bytes begin with.
pub spec fn leading(packed: [u8]) -> [u8] {
  if packed.size >= header_size and packed.size >= stated_size(packed) {
    packed[..stated_size(packed)]
  } else {
    []
  }
}

// Appends a set that isn't empty, in whichever form is shortest.
pub fn pack(set: Offsets, edit out: List<u8>) {
  proved require set.first() is not none
  claim (old out).is_prefix_of(out) and is_cover(out[old out.size..])
  claim every offset: u8 { covers(out[old out.size..], offset) == set.has(offset) }

  spec start = out.size
  first = set.first() else panic("a segment covers something")
  last = set.last() else panic("a segment covers something")
  if stride_of(set, first, last) is some(stride) and stride <= max_number {
    out.extend(header(first, last, :stride, stride))
    return
  }

  inner = set.without(Offsets.of([first, last]))
  edges = set.edges().within(first, last).without(Offsets.of([first]))
  (members_size, gaps_size) = (inner.count(), edges.count())
  bitmap_size = Int(last / 8) - first / 8 + 1

  if bitmap_size <= min(members_size, gaps_size) {
    out.extend(header(first, last, :bitmap, bitmap_size))
    out.extend(set.bitmap()[first / 8..last / 8 + 1])
  } else if members_size <= gaps_size {
    out.extend(header(first, last, :members, members_size))
    inner.append_to(edit out)
  } else {
    out.extend(header(first, last, :gaps, gaps_size))
    edges.append_to(edit out)
    proof gaps_read_back(set, edges, out[start..])
  }
}

pub fn unpack(packed: [u8]) -> Offsets {
  require starts_with_cover(packed)
  claim every offset: u8 { result.has(offset) == covers(leading(packed), offset) }

  (first, last) = (packed[0], packed[1])
  match form(packed) {
    :stride => every_nth(first, last, number(packed))
    :members => {
      var set = Offsets.of(payload(packed)).within(first, last)
      set.add(first)
      set.add(last)
      set
    }
    :gaps => {
      var set = Offsets.range(first, last)
      edges = payload(packed)
      for done, edge in edges {
        invariant every offset: u8 {
          set.has(offset)
            == (first <= offset <= last and edges_up_to(edges[..done], offset) % 2 == 0)
        }

        set.toggle_all(Offsets.range(max(edge, first), last))
      }

      set
    }
    :bitmap => {
      var bitmap = [u8(0); 32]
      bitmap[first / 8..last / 8 + 1].copy_from(payload(packed))
      Offsets.from_bitmap(bitmap).within(first, last)
    }
  }
}

// Tests one offset without unpacking the rest.
pub inline fn has(packed: [u8], offset: u8) -> Bool {
  require starts_with_cover(packed)
  claim result == covers(leading(packed), offset)

  (first, last) = (packed[0], packed[1])
  if offset < first or offset > last { return false }

  match form(packed) {
    :stride => (offset - first) % number(packed) == 0
    :members => offset == first or offset == last or payload(packed).has(offset)
    :gaps => payload(packed).count(edge => edge <= offset) % 2 == 0
    :bitmap => ((payload(packed)[offset / 8 - first / 8] >> (offset % 8)) & 1) == 1
  }
}

// How many bytes the cover takes.
pub fn size(packed: [u8]) -> Size {
  require packed.size >= header_size
  claim result == stated_size(packed)

  header_size + if form(packed) is :stride { 0 } else { Int(number(packed)) }
}

inline fn starts_with_cover(packed: [u8]) -> Bool {
  claim result == is_cover(leading(packed))

  if packed.size < header_size or packed.size < size(packed) { return false }

  (first, last) = (packed[0], packed[1])
  first <= last and match form(packed) {
    :stride => number(packed) > 0
    :members | :gaps => true
    :bitmap => number(packed) == last / 8 - first / 8 + 1
  }
}

fn header(first: u8, last: u8, kind: Form, low_bits: Int) -> [u8; header_size] {
  require 0 <= low_bits <= max_number

  [first, last, u8(Int(kind) * 64 + low_bits)]
}

fn form(packed: [u8]) -> Form { Form.all[packed[2] / 64] }

fn number(packed: [u8]) -> u8 { packed[2] % 64 }

fn payload(packed: [u8]) -> [u8] { packed[header_size..size(packed)] }

// The distance between members, if they're evenly spaced.
fn stride_of(set: Offsets, first: u8, last: u8) -> u8? {
  proved require spans(set, first, last)
  claim if result is some(stride) {
    stride > 0 and every offset: u8 { set.has(offset) == is_on_stride(offset, first, last, stride) }
  }

  if first == last { return 1 }

  width = last - first
  steps = u8(set.count() - 1)
  if width % steps == 0 and set == every_nth(first, last, width / steps) {
    width / steps
  } else {
    none
  }
}

fn every_nth(first: u8, last: u8, stride: u8) -> Offsets {
  require first <= last and stride > 0
  claim every offset: u8 {
    result.has(offset) == is_on_stride(offset, first, last, stride)
  }

  if stride == 1 { return Offsets.range(first, last) }

  var set = Offsets()
  for step in 0..Int(last - first) / stride + 1 {
    invariant every offset: u8 {
      set.has(offset)
        == (is_on_stride(offset, first, last, stride) and offset < first + step * stride)
    }

    set.add(u8(first + step * stride))
  }

  set
}

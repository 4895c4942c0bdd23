part of cover

// `first` and `last` are the set's least and greatest members.
spec fn spans(set: Offsets, first: u8, last: u8) -> Bool {
  set.has(first) and set.has(last) and every offset: u8 {
    if set.has(offset) { first <= offset <= last }
  }
}

spec fn is_on_stride(offset: u8, first: u8, last: u8, stride: u8) -> Bool {
  stride > 0 and first <= offset <= last and (offset - first) % stride == 0
}

proof fn next_on_stride(first: u8, last: u8, stride: u8, step: Int) {
  require stride > 0, first <= last, 0 <= step <= (last - first) / stride

  spec next = first + step * stride
  claim first <= next <= last
  claim every offset: u8 {
    if next <= offset < next + stride {
      is_on_stride(offset, first, last, stride) == (offset == next)
    }
  }
}

proof fn count_is_within_span(set: Offsets, first: u8, last: u8, end: Int) {
  require spans(set, first, last), 0 <= end <= 256
  decreases end
  claim set.members_below(end).size <= max(0, min(end, last + 1) - first)
  claim set.members_below(end).size >= Int(end > first) + Int(end > last and last > first)

  if end > 0 { count_is_within_span(set, first, last, end - 1) }
}

proof fn stride_reads_back(set: Offsets, packed: [u8]) {
  require is_cover(packed), packed[2] / 64 == 0
  require every offset: u8 {
    set.has(offset) == is_on_stride(offset, packed[0], packed[1], packed[2])
  }

  claim every offset: u8 { covers(packed, offset) == set.has(offset) }
}

proof fn bitmap_reads_back(set: Offsets, packed: [u8]) {
  require is_cover(packed), packed[2] / 64 == 3, spans(set, packed[0], packed[1])
  require packed[header_size..] == set.bitmap()[packed[0] / 8..packed[1] / 8 + 1]
  claim every offset: u8 { covers(packed, offset) == set.has(offset) }
}

proof fn members_read_back(set: Offsets, inner: Offsets, packed: [u8]) {
  require is_cover(packed), packed[2] / 64 == 1, spans(set, packed[0], packed[1])
  require packed[header_size..] == inner.members()
  require every offset: u8 {
    inner.has(offset) == (set.has(offset) and packed[0] < offset < packed[1])
  }

  claim every offset: u8 { covers(packed, offset) == set.has(offset) }
}

spec fn are_inner_edges(edges: Offsets, set: Offsets, first: u8, last: u8) -> Bool {
  every offset: u8 {
    edges.has(offset) == (first < offset <= last and set.has(offset) != set.has(offset - 1))
  }
}

proof fn gaps_read_back(set: Offsets, edges: Offsets, packed: [u8]) {
  require is_cover(packed), packed[2] / 64 == 2, spans(set, packed[0], packed[1])
  require packed[header_size..] == edges.members()
  require are_inner_edges(edges, set, packed[0], packed[1])
  claim every offset: u8 { covers(packed, offset) == set.has(offset) } by {
    edges_alternate(set, edges, packed[0], packed[1], offset)
    edges_are_counted(edges, offset, 256)
  }
}

proof fn edges_alternate(set: Offsets, edges: Offsets, first: u8, last: u8, offset: u8) {
  require spans(set, first, last), are_inner_edges(edges, set, first, last)
  decreases offset
  claim if offset <= first { edges.members_below(offset + 1).size == 0 }
  claim if first <= offset <= last {
    set.has(offset) == (edges.members_below(offset + 1).size % 2 == 0)
  }

  if offset > 0 { edges_alternate(set, edges, first, last, offset - 1) }
}

proof fn edges_are_counted(edges: Offsets, offset: u8, end: Int) {
  require 0 <= end <= 256
  decreases end
  claim edges_up_to(edges.members_below(end), offset)
    == edges.members_below(min(end, offset + 1)).size

  if end > 0 { edges_are_counted(edges, offset, end - 1) }
}

part of cover

// `first` and `last` are the set's least and greatest members.
spec fn spans(set: Offsets, first: u8, last: u8) -> Bool {
  set.has(first) and set.has(last) and every offset: u8 {
    if set.has(offset) { first <= offset <= last }
  }
}

spec fn is_on_stride(offset: u8, first: u8, last: u8, stride: u8) -> Bool {
  stride > 0 and first <= offset <= last and (offset - first) % stride == 0
}

spec fn are_inner_edges(edges: Offsets, set: Offsets, first: u8, last: u8) -> Bool {
  every offset: u8 {
    edges.has(offset) == (first < offset <= last and set.has(offset) != set.has(offset - 1))
  }
}

proof fn gaps_read_back(set: Offsets, edges: Offsets, packed: [u8]) {
  require is_cover(packed), packed[2] / 64 == 2, spans(set, packed[0], packed[1])
  require packed[header_size..] == edges.members()
  require are_inner_edges(edges, set, packed[0], packed[1])
  claim every offset: u8 { covers(packed, offset) == set.has(offset) } by {
    edges_alternate(set, edges, packed[0], packed[1], offset)
    edges_are_counted(edges, offset, 256)
  }
}

proof fn edges_alternate(set: Offsets, edges: Offsets, first: u8, last: u8, offset: u8) {
  require spans(set, first, last), are_inner_edges(edges, set, first, last)
  decreases offset
  claim if offset <= first { edges.members_below(offset + 1).size == 0 }
  claim if first <= offset <= last {
    set.has(offset) == (edges.members_below(offset + 1).size % 2 == 0)
  }

  if offset > 0 { edges_alternate(set, edges, first, last, offset - 1) }
}

proof fn edges_are_counted(edges: Offsets, offset: u8, end: Int) {
  require 0 <= end <= 256
  decreases end
  claim edges_up_to(edges.members_below(end), offset)
    == edges.members_below(min(end, offset + 1)).size

  if end > 0 { edges_are_counted(edges, offset, end - 1) }
}

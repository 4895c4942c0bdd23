// Keeps a score for each of a fixed number of places, and knows which is the highest.

data Entry { score: Size, place: Size }

// `nodes` is a tournament. Place p's entry is at `size + p`, and each node i below `size` holds the
// winner of nodes 2i and 2i + 1. An entry with a score of 0 needn't name its place, so a new
// ranking is all zeros.
pub type Ranking { pub readonly size: Size, nodes: List<Entry> }

// Every score starts at 0.
pub fn Ranking.new(size: Size) -> Ranking {
  Ranking { size, nodes: List.filled(2 * size, Entry { score: 0, place: 0 }) }
}

pub fn Ranking.set(edit self, place: Size, score: Size) {
  var node = @size + place
  @nodes[node] = Entry { score, place }
  while node > 1 {
    node /= 2
    best = winner(@nodes[2 * node], @nodes[2 * node + 1])
    if @nodes[node] == best { break }
    @nodes[node] = best
  }
}

// The first place with the highest score, or none if every score is 0.
pub fn Ranking.leader(self) -> Size? {
  root = try @nodes.get(1)
  if root.score == 0 { none } else { root.place }
}

fn winner(a: Entry, b: Entry) -> Entry {
  if a.score > b.score or (a.score == b.score and a.place <= b.place) { a } else { b }
}

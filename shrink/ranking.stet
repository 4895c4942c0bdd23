// Keeps a score for each of a fixed number of places, and knows which is the highest.

data Entry { score: Size, place: Size }

// `nodes` is a tournament. Place p's entry is at `size + p`, and each node i below `size` holds the
// winner of nodes 2i and 2i + 1. An entry with a score of 0 needn't name its place, so a new
// ranking is all zeros.
pub type Ranking { pub readonly size: Size, nodes: List<Entry> }
  claim @nodes.size == 2 * @size
  claim every node in 1..@size {
    @nodes[node] == winner(@nodes[2 * node], @nodes[2 * node + 1])
  }
  claim every leaf in @size..2 * @size {
    @nodes[leaf].score == 0 or @nodes[leaf].place == leaf - @size
  }

pub spec fn Ranking.score(self, place: Int) -> Int {
  if 0 <= place < @size { @nodes[@size + place].score } else { 0 }
}

pub fn Ranking.new(size: Size) -> Ranking {
  claim result.size == size and every place: Int { result.score(place) == 0 }

  Ranking { size, nodes: List.filled(2 * size, Entry { score: 0, place: 0 }) }
}

pub fn Ranking.set(edit self, place: Size, score: Size) {
  proved require place < @size
  claim every other: Int {
    @score(other) == if other == place { score } else { (old self).score(other) }
  }

  var node = @size + place
  @nodes[node] = Entry { score, place }
  while node > 1 {
    invariant every other in 1..@size {
      other == node / 2 or @nodes[other] == winner(@nodes[2 * other], @nodes[2 * other + 1])
    }

    decreases node

    node /= 2
    best = winner(@nodes[2 * node], @nodes[2 * node + 1])
    if @nodes[node] == best { break }
    @nodes[node] = best
  }
}

// The first place with the highest score, or none if every score is 0.
pub fn Ranking.leader(self) -> Size? {
  claim if result is some(first) {
    @score(first) > 0 and every place: Int {
      @score(place) < @score(first) or (@score(place) == @score(first) and place >= first)
    }
  } else {
    every place: Int { @score(place) == 0 }
  }

  prove every node in 1..@nodes.size { is_no_worse(@nodes[1], @nodes[node]) }

  root = try @nodes.get(1)
  proof entry_is_current(self, 1)
  if root.score == 0 { none } else { root.place }
}

fn winner(a: Entry, b: Entry) -> Entry {
  if is_no_worse(a, b) { a } else { b }
}

fn is_no_worse(a: Entry, b: Entry) -> Bool {
  a.score > b.score or (a.score == b.score and a.place <= b.place)
}

proof fn entry_is_current(ranking: Ranking, node: Int) {
  require 1 <= node < ranking.nodes.size

  spec entry = ranking.nodes[node]

  decreases ranking.nodes.size - node

  claim entry.score == 0 or ranking.score(entry.place) == entry.score

  if node < ranking.size {
    entry_is_current(ranking, 2 * node)
    entry_is_current(ranking, 2 * node + 1)
  }
}

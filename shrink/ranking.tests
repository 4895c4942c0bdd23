import random

expect Ranking(0).leader() is none

test "the leader is the first place with the highest score" (seed: Int) {
  var rng = random.new(seed)
  var scores = List.filled(1 + rng.below(13), 0), ranking = Ranking(scores.size)
  for _ in 0..60 {
    expect ranking.leader() == scores.find_where(score => score > 0 and scores.max() == score)

    place = rng.below(scores.size)
    scores[place] = rng.below(4)
    ranking.set(place, scores[place])
  }
}

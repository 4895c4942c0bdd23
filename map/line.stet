// Fits a line to sorted addresses that were written to consecutive flash pages.
//
// A line stays inside one group of 256 addresses, so it sees an address as a one-byte offset.

part proofs/line

import ../order { ascends }

// Pages per address, in 256ths. It's never above one, since no address takes two pages. Eight bits
// are enough to follow any regular stride across a group without a miss.
pub type Slope = Int where 1 <= it <= 256

// Passes through `base_page` at the offset `origin`.
pub data Line { origin: u8, slope: Slope, base_page: u32 }

pub fn Line.page_at(self, offset: u8) -> Int {
  @base_page + ((Int(offset) - @origin) * @slope + 128) / 256
}

// A line, and how many of the leading offsets it serves.
pub data Fit { line: Line, count: Size }

// The pages of a run, which were written together. No guess may leave them, however near it is,
// since only the run's own labels can correct a miss.
pub data Span { first: u32, last: u32 }

// Each guess is within `max_miss` and the span, where `offsets[i]` is on page `first_page + i`.
pub spec fn Line.serves(self, offsets: [u8], first_page: u32, span: Span, max_miss: u8) -> Bool {
  every i, offset in offsets {
    (@page_at(offset) - (first_page + i)).abs() <= max_miss
      and span.first <= @page_at(offset) <= span.last
  }
}

// `guess` is at least as near to `page` as `other` is, and isn't the earlier one in a tie.
spec fn is_nearest(guess: Int, other: Int, page: Int) -> Bool {
  (guess - page).abs() + Int(guess < other) <= (other - page).abs()
}

// Fits as many of the leading offsets as one line can serve. The offsets ascend, and `offsets[i]`
// is on page `first_page + i`.
pub fn fit(offsets: [u8], first_page: u32, span: Span, max_miss: u8) -> Fit {
  require 1 <= offsets.size <= 256
  require span.first <= first_page and first_page + offsets.size - 1 <= span.last
  proved require ascends(offsets)
  claim 1 <= result.count <= offsets.size and result.line.origin == offsets[0]
  claim result.line.serves(offsets[..result.count], first_page, span, max_miss)

  // No line serves more, and none that serves as many starts nearer to the true page.
  claim every base_page: u32 {
    every slope: Slope {
      other = Line { origin: offsets[0], slope, base_page }
      if other.serves(offsets[..result.count], first_page, span, max_miss) {
        is_nearest(result.line.base_page, base_page, first_page)
          and (result.count == offsets.size
            or not other.serves(offsets[..result.count + 1], first_page, span, max_miss))
      }
    }
  }

  task = Task { offsets, first_page, span, max_miss }
  best = task.best_trial()

  // Any slope in the range is safe. The one nearest the chord makes a regular stride exact.
  slope = chord_slope(offsets[..best.count]).clamp(best.slopes.low, best.slopes.high)
  proof lengths_are_served(task)
  Fit { line: Line { origin: offsets[0], slope, base_page: best.base_page }, count: best.count }
}

// What `fit` was given.
type Task { offsets: [u8], first_page: u32, span: Span, max_miss: u8 }
  claim 1 <= @offsets.size <= 256 and ascends(@offsets)
  claim @span.first <= @first_page and @first_page + @offsets.size - 1 <= @span.last

// The slopes from `low` through `high`, and the positions of the offsets that set those limits.
data Slopes { low: u32 = 1, high: u32 = 256, low_from: Size = 0, high_from: Size = 0 }

// The lines from one base page serve at most `count` offsets, and do so with these slopes.
// `tightest` has the positions of two offsets that no one slope serves, or if all of the offsets
// are served, of the two that limit the slopes.
data Trial { base_page: u32, count: Size, slopes: Slopes, tightest: (Size, Size) }

// A base page that's still to be tried. Its lines can't serve more than `most` offsets.
data Candidate { base_page: u32, most: Size }

// Finds the base page that beats all of the others.
//
// Trying each one would take up to 511 passes over the offsets. But two offsets that stop one base
// page mostly stop all of those on one side of it too, so trying the middle one halves the rest.
fn Task.best_trial(self) -> Trial {
  claim @is_sound(result) and every base_page: u32 { @is_no_better(base_page, result) }

  var best = @trial(@first_page)
  if best.count == @offsets.size or @max_miss == 0 { return best }

  var candidates = @all_candidates(), tightest = best.tightest
  loop {
    // Any base page that could still beat the best is among the candidates.
    invariant @is_sound(best) and @are_left(candidates, best) and @has_positions(tightest)
    decreases candidates.size

    @rule_out(edit candidates, tightest, best)
    if candidates.is_empty() { return best }

    tried = @trial(candidates.remove(candidates.size / 2).base_page)
    if @beats(tried.base_page, tried.count, best) { best = tried }
    tightest = tried.tightest
  }
}

// Every base page that's within `max_miss` and the span, in order.
fn Task.all_candidates(self) -> List<Candidate> {
  claim every candidate in result { @is_bounded(candidate) }
  claim every base_page: u32 {
    if @can_start_at(base_page) {
      any candidate in result { candidate.base_page == base_page }
    }
  }

  earliest = max(Int(@first_page) - @max_miss, @span.first)
  latest = min(Int(@first_page) + @max_miss, @span.last)
  candidates = List.filled_by(latest - earliest + 1, i => Candidate {
    base_page: u32(earliest + i),
    most: @offsets.size,
  })

  prove every base_page: u32 {
    if @can_start_at(base_page) { candidates[base_page - earliest].base_page == base_page }
  }

  candidates
}

// Tests each candidate on just two offsets, and drops those that can no longer beat the best.
fn Task.rule_out(self, edit candidates: List<Candidate>, pair: (Size, Size), best: Trial) {
  proved require @are_left(candidates, best) and @has_positions(pair)
  claim @are_left(candidates, best) and candidates.size <= old candidates.size

  for edit candidate in candidates {
    candidate.most = min(candidate.most, @most_served(candidate.base_page, pair))
  }

  candidates.retain(candidate => @beats(candidate.base_page, candidate.most, best))
}

// A limit on how many offsets any line from this base page serves.
fn Task.most_served(self, base_page: u32, pair: (Size, Size)) -> Size {
  proved require @can_start_at(base_page) and @has_positions(pair)
  claim every slope: Slope { @length(base_page, slope) <= result }

  slopes = @narrowed(@narrowed(Slopes {}, base_page, pair.0), base_page, pair.1)
  if slopes.low > slopes.high { max(pair.0, pair.1) } else { @offsets.size }
}

// More offsets win, then the base page that's nearer the true one, and then the later.
fn Task.beats(self, base_page: u32, count: Size, best: Trial) -> Bool {
  if count != best.count { return count > best.count }

  (miss, best_miss) =
    ((Int(base_page) - @first_page).abs(), (Int(best.base_page) - @first_page).abs())
  miss < best_miss or (miss == best_miss and base_page > best.base_page)
}

// Each offset narrows the range of slopes that serve all of those so far.
fn Task.trial(self, base_page: u32) -> Trial {
  proved require @can_start_at(base_page)
  claim result.base_page == base_page and @is_sound(result)

  var slopes = Slopes {}
  for count in 1..@offsets.size {
    invariant every slope: Slope { slopes.has(slope) == (@length(base_page, slope) >= count) }

    if @offsets[count] <= @offsets[0] { panic("the offsets ascend") }

    next = @narrowed(slopes, base_page, count)
    if next.low > next.high {
      return Trial { base_page, count, slopes, tightest: (next.low_from, next.high_from) }
    }

    slopes = next
  }

  Trial { base_page, count: @offsets.size, slopes, tightest: (slopes.low_from, slopes.high_from) }
}

// Those of the slopes that also serve the offset at `position`.
inline fn Task.narrowed(self, slopes: Slopes, base_page: u32, position: Size) -> Slopes {
  proved require @can_start_at(base_page) and position < @offsets.size and @are_usable(slopes)
  claim @are_usable(result)
  claim every slope: Slope {
    result.has(slope) == (slopes.has(slope) and @allows(base_page, slope, position))
  }

  page = Int(@first_page) + position
  distance = Int(@offsets[position]) - @offsets[0]
  least_rise = (page - @max_miss - base_page) * 256 - 128
  most_rise = (min(page + @max_miss, @span.last) - base_page) * 256 + 127

  var next = slopes
  if distance * slopes.low < least_rise {
    (next.low, next.low_from) = (u32(least_rise.ceil_div(distance)), position)
  }

  if distance * slopes.high > most_rise {
    (next.high, next.high_from) = (u32(most_rise / distance), position)
  }

  next
}

// The slope from the first offset to the last, to the nearest 256th.
fn chord_slope(offsets: [u8]) -> Int {
  require 1 <= offsets.size <= 256

  width = Int(offsets[offsets.size - 1]) - offsets[0]
  if width == 0 { 256 } else { ((offsets.size - 1) * 256 + width / 2) / width }
}

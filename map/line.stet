// Fits a line to sorted addresses that were written to consecutive flash pages.
//
// A line stays inside one group of addresses, so it sees an address as a one-byte offset.

part proofs/line

import ./offsets { group_size }
import ../order { ascends }

// A slope, and the rise that it gives over some distance, count in 256ths of a page.
pub const slope_scale = 256
const half_page = slope_scale / 2

// The rise for each address. It's never above a page, since no address takes two. Eight bits are
// enough to follow any regular stride across a group without a miss.
pub type Slope = Int where 1 <= it <= slope_scale

// Passes through `base_page` at the offset `origin`.
pub data Line { origin: u8, slope: Slope, base_page: u32 }

pub fn Line.page_at(self, offset: u8) -> Int {
  @base_page + ((Int(offset) - @origin) * @slope + half_page) / slope_scale
}

// A line, and how many of the leading offsets it serves.
pub data Fit { line: Line, count: Size }

// The pages of a run, which were written together. No guess may leave them, however near it is,
// since only the run's own labels can correct a miss.
pub data Span { first: u32, last: u32 }

// Each guess is within `max_miss` and the span, where `offsets[i]` is on page `first_page + i`.
pub spec fn Line.serves(self, offsets: [u8], first_page: u32, span: Span, max_miss: u8) -> Bool {
  every i, offset in offsets {
    (@page_at(offset) - (first_page + i)).abs() <= max_miss
      and span.first <= @page_at(offset) <= span.last
  }
}

// `guess` is at least as near to `page` as `other` is, and isn't the earlier one in a tie.
spec fn is_nearest(guess: Int, other: Int, page: Int) -> Bool {
  (guess - page).abs() + Int(guess < other) <= (other - page).abs()
}

// Fits as many of the leading offsets as one line can serve. The offsets ascend, and `offsets[i]`
// is on page `first_page + i`.
pub fn fit(offsets: [u8], first_page: u32, span: Span, max_miss: u8) -> Fit {
  require 1 <= offsets.size <= group_size
  require span.first <= first_page and first_page + offsets.size - 1 <= span.last
  proved require ascends(offsets)
  claim 1 <= result.count <= offsets.size and result.line.origin == offsets[0]
  claim result.line.serves(offsets[..result.count], first_page, span, max_miss)

  // No line serves more, and none that serves as many starts nearer to the true page.
  claim every base_page: u32 {
    every slope: Slope {
      other = Line { origin: offsets[0], slope, base_page }
      if other.serves(offsets[..result.count], first_page, span, max_miss) {
        is_nearest(result.line.base_page, base_page, first_page)
          and (result.count == offsets.size
            or not other.serves(offsets[..result.count + 1], first_page, span, max_miss))
      }
    }
  }

  request = FitRequest { offsets, first_page, span, max_miss }
  best = request.best_lines()

  // Any slope in the range is safe. The one nearest the chord makes a regular stride exact.
  slope = chord_slope(offsets[..best.count]).clamp(best.slopes.low, best.slopes.high)
  proof lengths_are_served(request)
  Fit { line: Line { origin: offsets[0], slope, base_page: best.base_page }, count: best.count }
}

// The offsets to fit a line to, the pages that they're on, and the limits on a guess.
type FitRequest { offsets: [u8], first_page: u32, span: Span, max_miss: u8 }
  claim 1 <= @offsets.size <= group_size and ascends(@offsets)
  claim @span.first <= @first_page and @first_page + @offsets.size - 1 <= @span.last

// The slopes from `low` through `high`.
data Slopes { low: u32 = 1, high: u32 = slope_scale }

fn Slopes.is_empty(self) -> Bool { @low > @high }

// The lines from one base page serve at most `count` offsets, and do so with these slopes.
data LongestLines { base_page: u32, count: Size, slopes: Slopes }

// The positions of the two offsets that limited one base page's slopes the most, from below and
// from above. If its lines stopped short, no one slope serves both.
data Limiters { low: Size = 0, high: Size = 0 }

// The slopes that serve the offsets that have been tested so far, and which two limit them.
data Narrowing { slopes: Slopes = Slopes {}, limiters: Limiters = Limiters {} }

// A base page that's still to be tried. Its lines can't serve more than `max_count` offsets.
data Candidate { base_page: u32, max_count: Size }

// Finds the base page that beats all of the others, and returns its longest lines.
//
// Trying each one would take up to 511 passes over the offsets. But two offsets that stop one base
// page mostly stop all of those on one side of it too, so trying the middle one halves the rest.
fn FitRequest.best_lines(self) -> LongestLines {
  claim @is_sound(result) and every base_page: u32 { @is_no_better(base_page, result) }

  // The true page wins every tie, so nothing beats it if it serves all of the offsets. And if a
  // guess may not miss at all, it's the only base page that serves the first one.
  (from_true_page, first_limiters) = @longest_from(@first_page)
  if from_true_page.count == @offsets.size or @max_miss == 0 { return from_true_page }

  var best = from_true_page, limiters = first_limiters, candidates = @all_candidates()
  loop {
    // Any base page that could still beat the best is among the candidates.
    invariant @is_sound(best) and @are_left(candidates, best) and @has_positions(limiters)
    decreases candidates.size

    @rule_out(edit candidates, limiters, best)
    if candidates.is_empty() { return best }

    (tried, its_limiters) = @longest_from(candidates.remove(candidates.size / 2).base_page)
    if @beats(tried.base_page, tried.count, best) { best = tried }
    limiters = its_limiters
  }
}

// Every base page that's within `max_miss` and the span, in order.
fn FitRequest.all_candidates(self) -> List<Candidate> {
  claim every candidate in result { @is_bounded(candidate) }
  claim every base_page: u32 {
    if @can_start_at(base_page) {
      any candidate in result { candidate.base_page == base_page }
    }
  }

  earliest = max(Int(@first_page) - @max_miss, @span.first)
  latest = min(Int(@first_page) + @max_miss, @span.last)
  candidates = List.filled_by(latest - earliest + 1, i => Candidate {
    base_page: u32(earliest + i),
    max_count: @offsets.size,
  })

  prove every base_page: u32 {
    if @can_start_at(base_page) { candidates[base_page - earliest].base_page == base_page }
  }

  candidates
}

// Tests each candidate on just two offsets, and drops those that can no longer beat the best.
fn FitRequest.rule_out(
  self,
  edit candidates: List<Candidate>,
  limiters: Limiters,
  best: LongestLines,
) {
  proved require @are_left(candidates, best) and @has_positions(limiters)
  claim @are_left(candidates, best) and candidates.size <= old candidates.size

  for edit candidate in candidates {
    candidate.max_count = min(candidate.max_count, @max_count_from(candidate.base_page, limiters))
  }

  candidates.retain(candidate => @beats(candidate.base_page, candidate.max_count, best))
}

// A limit on how many offsets any line from this base page serves. If no one slope serves both of
// the limiters, every line stops by the later of them.
fn FitRequest.max_count_from(self, base_page: u32, limiters: Limiters) -> Size {
  proved require @can_start_at(base_page) and @has_positions(limiters)
  claim every slope: Slope { @length(base_page, slope) <= result }

  both = @narrowed(@narrowed(Narrowing {}, base_page, limiters.low), base_page, limiters.high)
  if both.slopes.is_empty() { max(limiters.low, limiters.high) } else { @offsets.size }
}

// More offsets win, then the base page that's nearer the true one, and then the later.
fn FitRequest.beats(self, base_page: u32, count: Size, best: LongestLines) -> Bool {
  if count != best.count { return count > best.count }

  (miss, best_miss) =
    ((Int(base_page) - @first_page).abs(), (Int(best.base_page) - @first_page).abs())
  miss < best_miss or (miss == best_miss and base_page > best.base_page)
}

// Each offset narrows the range of slopes that serve all of those so far.
fn FitRequest.longest_from(self, base_page: u32) -> (LongestLines, Limiters) {
  proved require @can_start_at(base_page)
  claim result.0.base_page == base_page and @is_sound(result.0) and @has_positions(result.1)

  var so_far = Narrowing {}
  for count in 1..@offsets.size {
    invariant every slope: Slope {
      so_far.slopes.has(slope) == (@length(base_page, slope) >= count)
    }

    // No drive can trip this. It's for `stet test`, which calls `fit` with damaged offsets, and
    // would otherwise divide by zero.
    if @offsets[count] <= @offsets[0] { panic("the offsets ascend") }

    next = @narrowed(so_far, base_page, count)
    if next.slopes.is_empty() {
      return (LongestLines { base_page, count, slopes: so_far.slopes }, next.limiters)
    }

    so_far = next
  }

  (LongestLines { base_page, count: @offsets.size, slopes: so_far.slopes }, so_far.limiters)
}

// Keeps the slopes that also serve the offset at `position`.
inline fn FitRequest.narrowed(
  self,
  so_far: Narrowing,
  base_page: u32,
  position: Size,
) -> Narrowing {
  proved require @can_start_at(base_page) and position < @offsets.size and @is_usable(so_far)
  claim @is_usable(result)
  claim every slope: Slope {
    result.slopes.has(slope) == (so_far.slopes.has(slope) and @allows(base_page, slope, position))
  }

  // A line starts inside the span and never falls, so it can only leave by the span's end.
  page = Int(@first_page) + position
  (earliest, latest) = (page - @max_miss, min(page + @max_miss, @span.last))

  // A guess is rounded to the nearest page, and a half rounds up. So the line may pass as much as
  // half a page below the earliest guess, and just under half a page above the latest.
  least_rise = (earliest - base_page) * slope_scale - half_page
  most_rise = (latest - base_page) * slope_scale + half_page - 1

  distance = Int(@offsets[position]) - @offsets[0]
  var next = so_far
  if distance * so_far.slopes.low < least_rise {
    (next.slopes.low, next.limiters.low) = (u32(least_rise.ceil_div(distance)), position)
  }

  if distance * so_far.slopes.high > most_rise {
    (next.slopes.high, next.limiters.high) = (u32(most_rise / distance), position)
  }

  next
}

// The slope that's nearest to the one from the first offset's page to the last's.
fn chord_slope(offsets: [u8]) -> Int {
  require 1 <= offsets.size <= group_size

  width = Int(offsets[offsets.size - 1]) - offsets[0]
  if width == 0 { slope_scale } else { ((offsets.size - 1) * slope_scale + width / 2) / width }
}

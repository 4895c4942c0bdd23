// Why the search for a base page misses no better line.

part of line

spec fn Slopes.has(self, slope: Int) -> Bool { @low <= slope <= @high }

spec fn FitRequest.has_positions(self, limiters: Limiters) -> Bool {
  limiters.low < @offsets.size and limiters.high < @offsets.size
}

spec fn FitRequest.is_usable(self, narrowing: Narrowing) -> Bool {
  1 <= narrowing.slopes.low and narrowing.slopes.high <= 256 and @has_positions(narrowing.limiters)
}

// A line from this base page serves the first offset.
spec fn FitRequest.can_start_at(self, base_page: u32) -> Bool {
  (Int(base_page) - @first_page).abs() <= @max_miss and @span.first <= base_page <= @span.last
}

// The line serves the offset at this position, given that it serves the first.
spec fn FitRequest.allows(self, base_page: u32, slope: Slope, position: Int) -> Bool {
  require 0 <= position < @offsets.size

  guess = base_page + ((@offsets[position] - @offsets[0]) * slope + 128) / 256
  @first_page + position - @max_miss <= guess <= min(@first_page + position + @max_miss, @span.last)
}

// How many of the leading offsets a line serves.
spec fn FitRequest.length(self, base_page: u32, slope: Slope) -> Int {
  opaque

  claim 0 <= result <= @offsets.size
  claim every position in 0..result { @allows(base_page, slope, position) }
  claim result == @offsets.size or not @allows(base_page, slope, result)

  range_list(0, @offsets.size).find_where(position => not @allows(base_page, slope, position))
    else @offsets.size
}

spec fn FitRequest.is_sound(self, lines: LongestLines) -> Bool {
  @can_start_at(lines.base_page)
    and 1 <= lines.count <= @offsets.size
    and 1 <= lines.slopes.low <= lines.slopes.high <= 256
    and every slope: Slope {
      @length(lines.base_page, slope) <= lines.count
        and if lines.slopes.has(slope) { @length(lines.base_page, slope) == lines.count }
    }
}

// No line from this base page beats the best.
spec fn FitRequest.is_no_better(self, base_page: u32, best: LongestLines) -> Bool {
  not @can_start_at(base_page) or every slope: Slope {
    @length(base_page, slope) + Int(not is_nearest(best.base_page, base_page, @first_page))
      <= best.count
  }
}

spec fn FitRequest.is_bounded(self, candidate: Candidate) -> Bool {
  @can_start_at(candidate.base_page)
    and every slope: Slope { @length(candidate.base_page, slope) <= candidate.max_count }
}

// The candidates include every base page that could still beat the best.
spec fn FitRequest.are_left(self, candidates: [Candidate], best: LongestLines) -> Bool {
  (every candidate in candidates { @is_bounded(candidate) }) and every base_page: u32 {
    @is_no_better(base_page, best)
      or any candidate in candidates { candidate.base_page == base_page }
  }
}

proof fn lengths_are_served(request: FitRequest) {
  claim every base_page: u32 {
    every slope: Slope {
      every count in 1..request.offsets.size + 1 {
        Line { origin: request.offsets[0], slope, base_page }.serves(
          request.offsets[..count],
          request.first_page,
          request.span,
          request.max_miss,
        ) == (request.can_start_at(base_page) and request.length(base_page, slope) >= count)
      }
    }
  }
}

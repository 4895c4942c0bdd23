// Why the search for a base page misses no better line.

part of line

spec fn Slopes.has(self, slope: Int) -> Bool { @low <= slope <= @high }

spec fn Task.has_positions(self, pair: (Size, Size)) -> Bool {
  pair.0 < @offsets.size and pair.1 < @offsets.size
}

spec fn Task.are_usable(self, slopes: Slopes) -> Bool {
  1 <= slopes.low and slopes.high <= 256 and @has_positions((slopes.low_from, slopes.high_from))
}

// A line from this base page serves the first offset.
spec fn Task.can_start_at(self, base_page: u32) -> Bool {
  (Int(base_page) - @first_page).abs() <= @max_miss and @span.first <= base_page <= @span.last
}

// The line serves the offset at this position, given that it serves the first.
spec fn Task.allows(self, base_page: u32, slope: Slope, position: Int) -> Bool {
  require 0 <= position < @offsets.size

  guess = base_page + ((@offsets[position] - @offsets[0]) * slope + 128) / 256
  @first_page + position - @max_miss <= guess <= min(@first_page + position + @max_miss, @span.last)
}

// How many of the leading offsets a line serves.
spec fn Task.length(self, base_page: u32, slope: Slope) -> Int {
  opaque

  claim 0 <= result <= @offsets.size
  claim every position in 0..result { @allows(base_page, slope, position) }
  claim result == @offsets.size or not @allows(base_page, slope, result)

  range_list(0, @offsets.size).find_where(position => not @allows(base_page, slope, position))
    else @offsets.size
}

spec fn Task.is_sound(self, trial: Trial) -> Bool {
  @can_start_at(trial.base_page)
    and 1 <= trial.count <= @offsets.size
    and 1 <= trial.slopes.low <= trial.slopes.high <= 256
    and @has_positions(trial.tightest)
    and every slope: Slope {
      @length(trial.base_page, slope) <= trial.count
        and if trial.slopes.has(slope) { @length(trial.base_page, slope) == trial.count }
    }
}

// No line from this base page beats the trial's.
spec fn Task.is_no_better(self, base_page: u32, best: Trial) -> Bool {
  not @can_start_at(base_page) or every slope: Slope {
    @length(base_page, slope) + Int(not is_nearest(best.base_page, base_page, @first_page))
      <= best.count
  }
}

spec fn Task.is_bounded(self, candidate: Candidate) -> Bool {
  @can_start_at(candidate.base_page)
    and every slope: Slope { @length(candidate.base_page, slope) <= candidate.most }
}

// The candidates include every base page that could still beat the best.
spec fn Task.are_left(self, candidates: [Candidate], best: Trial) -> Bool {
  (every candidate in candidates { @is_bounded(candidate) }) and every base_page: u32 {
    @is_no_better(base_page, best)
      or any candidate in candidates { candidate.base_page == base_page }
  }
}

proof fn lengths_are_served(task: Task) {
  claim every base_page: u32 {
    every slope: Slope {
      every count in 1..task.offsets.size + 1 {
        Line { origin: task.offsets[0], slope, base_page }.serves(
          task.offsets[..count],
          task.first_page,
          task.span,
          task.max_miss,
        ) == (task.can_start_at(base_page) and task.length(base_page, slope) >= count)
      }
    }
  }
}

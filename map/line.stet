// Fits a line to sorted addresses that were written to consecutive flash pages.
//
// A line stays inside one group of 256 addresses, so it sees an address as a one-byte offset.

import ../order { ascends }

// Pages per address, in 256ths. It's never above one, since no address takes two pages. Eight bits
// are enough to follow any regular stride across a group without a miss.
pub type Slope = Int where 1 <= it <= 256

// Passes through `base_page` at the offset `origin`.
pub data Line { origin: u8, slope: Slope, base_page: u32 }

pub fn Line.page_at(self, offset: u8) -> Int {
  @base_page + ((Int(offset) - @origin) * @slope + 128) / 256
}

// A line, and how many of the leading offsets it serves.
pub data Fit { line: Line, count: Size }

// The pages of a run, which were written together. No guess may leave them, however near it is,
// since only the run's own labels can correct a miss.
pub data Span { first: u32, last: u32 }

// Each guess is within the error and the span, where `offsets[i]` is on page `first_page + i`.
pub spec fn Line.serves(self, offsets: [u8], first_page: u32, span: Span, max_error: u8) -> Bool {
  every i, offset in offsets {
    (@page_at(offset) - (first_page + i)).abs() <= max_error
      and span.first <= @page_at(offset) <= span.last
  }
}

// `guess` is at least as near to `page` as `other` is, and isn't the earlier one in a tie.
spec fn is_nearest(guess: Int, other: Int, page: Int) -> Bool {
  (guess - page).abs() + Int(guess < other) <= (other - page).abs()
}

// Fits as many of the leading offsets as one line can serve. The offsets ascend, and `offsets[i]`
// is on page `first_page + i`.
pub fn fit(offsets: [u8], first_page: u32, span: Span, max_error: u8) -> Fit {
  require 1 <= offsets.size <= 256
  require span.first <= first_page and first_page + offsets.size - 1 <= span.last
  proved require ascends(offsets)
  claim 1 <= result.count <= offsets.size and result.line.origin == offsets[0]
  claim result.line.serves(offsets[..result.count], first_page, span, max_error)

  // No line serves more, and none that serves as many starts nearer to the true page.
  claim every base_page: u32 {
    every slope: Slope {
      other = Line { origin: offsets[0], slope, base_page }
      if other.serves(offsets[..result.count], first_page, span, max_error) {
        is_nearest(result.line.base_page, base_page, first_page)
          and (result.count == offsets.size
            or not other.serves(offsets[..result.count + 1], first_page, span, max_error))
      }
    }
  }

  // Each offset narrows the range of slopes that serve all of those so far.
  origin = offsets[0]
  var low: Slope = 1, high: Slope = 256, count = 1
  while count < offsets.size {
    invariant every i in 0..count { (offsets[i] - origin) * low >= (i - max_error) * 256 - 128 }
    invariant every i in 0..count {
      (offsets[i] - origin) * high <= min(i + max_error, span.last - first_page) * 256 + 127
    }

    distance = Int(offsets[count]) - origin
    if distance <= 0 { panic("the offsets ascend") }

    least_rise = (count - max_error) * 256 - 128
    most_rise = min(count + max_error, Int(span.last) - first_page) * 256 + 127
    next_low = if distance * low < least_rise { least_rise.ceil_div(distance) } else { low }
    next_high = if distance * high > most_rise { most_rise / distance } else { high }
    if next_low > next_high { break }

    (low, high) = (next_low, next_high)
    count += 1
  }

  // Any slope in the range is safe. The one nearest the chord makes a regular stride exact.
  slope = chord_slope(offsets[..count]).clamp(low, high)
  Fit { line: Line { origin, slope, base_page: first_page }, count }
}

// The slope from the first offset to the last, to the nearest 256th.
fn chord_slope(offsets: [u8]) -> Int {
  require 1 <= offsets.size <= 256

  span = Int(offsets[offsets.size - 1]) - offsets[0]
  if span == 0 { 256 } else { ((offsets.size - 1) * 256 + span / 2) / span }
}

// Lemmas for the claims of `find`.
part of clogs

proof fn explains(followed: Followed, series: Series, rain: [Span], signature: Signature) {
  require is_dry_ticking(series, followed.stretch, rain, signature)
  require is_followed(series, followed, signature)
  claim every time: Moment {
    if series.times[followed.from] <= time <= series.times[followed.to] {
      is_explained(time, series, rain, signature)
    }
  }
}

// A clog that has been followed from one stretch takes in any other from the same click.
proof fn takes_in_all(clog: Span, found: Stretch, to: Int, series: Series, signature: Signature) {
  require series.times.is_sorted(), is_slow_and_even(series, found, signature)
  require found.last <= to < series.times.size, not ticks_after(series, to, signature)
  require clog.start <= series.times[found.first], clog.end == series.times[to]
  claim every stretch: Stretch {
    if stretch.first == found.first and is_slow_and_even(series, stretch, signature) {
      takes_in(clog, stretch, series, signature)
    }
  } by {
    if series.stride == 1 and to < stretch.last {
      prove nth_pause(series, stretch.first, to - stretch.first - 1) == pause(series, to - 1)
      prove nth_pause(series, stretch.first, to - stretch.first) == pause(series, to)
      prove if are_on_minutes(series, stretch.first, stretch.pauses) {
        is_on_a_minute(series, to - 1)
          and is_on_a_minute(series, to)
          and is_on_a_minute(series, to + 1)
      } by {
        prove is_on_a_minute(series, stretch.first + (to - stretch.first - 1) * series.stride)
        prove is_on_a_minute(series, stretch.first + (to - stretch.first) * series.stride)
        prove is_on_a_minute(series, stretch.first + (to - stretch.first + 1) * series.stride)
      }

      prove ticks_after(series, to, signature)
    }
  }
}

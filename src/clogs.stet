// Spots the slow, even ticking of a blocked funnel.
//
// Steady drizzle ticks evenly too, so the ticking has to go on while nothing feeds it. Leaves drip
// without rain too, but their pauses soon lengthen, and a funnel's hardly do.
import ./plot { TipSize }
import ./spans { Span, Timeline, covers, overlaps }

part proofs/clogs

pub type PositiveDuration = Duration where it > 0s, "must be more than 0s"
pub type Spread = Int where 0 <= it <= 100

// What ticking has to be like to count as a clog.
pub data Signature {
  min_pause: PositiveDuration = 2m,
  min_length: PositiveDuration = 1h,
  spread: Spread = 30,  // the longest pause may be this many percent more than the shortest
}

// When each of a plot's funnels was blocked.
pub data Clogs { top: Timeline, ground: List<Timeline> }

// Fewer pauses than this are too often even by chance.
const min_pauses = 5

// A gauge's clicks, in order of time. A pause runs from any click to the one that's `stride` later,
// so that a gauge with a small bucket can be judged as one with a large bucket would be.
pub data Series { times: [Moment], stride: Stride }
pub type Stride = Size where it >= 1

pub spec fn is_nearest_stride(stride: Int, own_tip: TipSize, witness_tip: TipSize) -> Bool {
  excess = stride * own_tip.units - witness_tip.units
  -own_tip.units < 2 * excess and (stride == 1 or 2 * excess <= own_tip.units)
}

// The gauge that shows the rain misses up to a bucket of drizzle, which a smaller bucket shows as
// many even clicks. So those are taken as many at a time as come nearest to filling the larger one.
pub fn stride_for(own_tip: TipSize, witness_tip: TipSize) -> Stride {
  claim is_nearest_stride(result, own_tip, witness_tip)

  max((witness_tip.units + own_tip.units / 2) / own_tip.units, 1)
}

// The time from one click to another in microseconds, or 0 if there's no such click.
spec fn wait(series: Series, from: Int, to: Int) -> Int {
  if 0 <= from <= to < series.times.size {
    series.times[to].micros() - series.times[from].micros()
  } else {
    0
  }
}

spec fn pause(series: Series, from: Int) -> Int { wait(series, from, from + series.stride) }

// Some pauses in a row, from the click at `first` to the one at `last`.
pub spec data Stretch { first: Int, last: Int, pauses: Int }

spec fn stretch_of(series: Series, first: Int, last: Int) -> Stretch {
  Stretch { first, last, pauses: (last - first) / series.stride }
}

spec fn nth_pause(series: Series, first: Int, n: Int) -> Int {
  pause(series, first + n * series.stride)
}

spec fn is_whole_minutes(micros: Int) -> Bool { micros % 1m.micros() == 0 }

spec fn is_on_a_minute(series: Series, at: Int) -> Bool {
  0 <= at < series.times.size and is_whole_minutes(series.times[at].micros())
}

// Whether these pauses from `first` all begin and end on whole minutes.
spec fn are_on_minutes(series: Series, first: Int, pauses: Int) -> Bool {
  every n in 0..pauses + 1 { is_on_a_minute(series, first + n * series.stride) }
}

// Whether one pause is too much longer than another for both to be in an even stretch.
spec fn is_too_long(longer: Int, shorter: Int, on_minutes: Bool, signature: Signature) -> Bool {
  longer * 100 > shorter * (100 + signature.spread)
    and not (on_minutes and longer - shorter <= 1m.micros())
}

pub spec fn is_slow_and_even(series: Series, stretch: Stretch, signature: Signature) -> Bool {
  0 <= stretch.first < stretch.last < series.times.size
    and stretch.last == stretch.first + stretch.pauses * series.stride
    and stretch.pauses >= 5
    and wait(series, stretch.first, stretch.last) >= signature.min_length.micros()
    and every i in 0..stretch.pauses {
      nth_pause(series, stretch.first, i) >= signature.min_pause.micros()
        and every j in 0..stretch.pauses {
          not is_too_long(
            nth_pause(series, stretch.first, i),
            nth_pause(series, stretch.first, j),
            are_on_minutes(series, stretch.first, stretch.pauses),
            signature,
          )
        }
    }
}

fn Series.pause_after(self, at: Int) -> Duration? {
  (try @times.get(at + @stride)) - (try @times.get(at))
}

fn has_no_seconds(time: Moment) -> Bool { time.micros() % 1m.micros() == 0 }

// A logger that records whole minutes writes a steady 3.5 minutes as 3 and 4 by turns. So pauses
// that begin and end on whole minutes may differ by one minute, whatever the spread.
fn are_even(shortest: Duration, longest: Duration, on_minutes: Bool, spread: Spread) -> Bool {
  i128(longest.micros()) * 100 <= i128(shortest.micros()) * (100 + spread)
    or (on_minutes and longest - shortest <= 1m)
}

// Returns the last click of the shortest stretch from `first` that's long enough to judge, if that
// stretch is slow and even.
fn Series.even_stretch(self, first: Size, signature: Signature) -> Size? {
  proved require @times.is_sorted()
  claim if result is some(end) {
    is_slow_and_even(self, stretch_of(self, first, end), signature)
  }

  claim every stretch: Stretch {
    if stretch.first == first and is_slow_and_even(self, stretch, signature) {
      result is some(end) and end <= stretch.last
    }
  }

  var last = first, pauses = 0
  var shortest = try @pause_after(first), longest = shortest
  var on_minutes = has_no_seconds(@times[first])
  while pauses < min_pauses or @times[last] - @times[first] < signature.min_length {
    invariant pauses >= 0 and last == first + pauses * @stride and last < @times.size
    invariant every i in 0..pauses {
      shortest.micros() <= nth_pause(self, first, i) <= longest.micros()
    }

    invariant any i in 0..max(pauses, 1) { nth_pause(self, first, i) == shortest.micros() }
    invariant any i in 0..max(pauses, 1) { nth_pause(self, first, i) == longest.micros() }
    invariant on_minutes == are_on_minutes(self, first, pauses)
    invariant pauses == 0
      or (shortest >= signature.min_pause
        and not is_too_long(longest.micros(), shortest.micros(), on_minutes, signature))

    prove every stretch: Stretch {
      if stretch.first == first and is_slow_and_even(self, stretch, signature) {
        pauses < stretch.pauses
          and last + @stride <= stretch.last
          and nth_pause(self, first, pauses) == pause(self, last)
      }
    }

    next = try @pause_after(last)
    shortest = min(shortest, next)
    longest = max(longest, next)
    if shortest < signature.min_pause { return none }
    on_minutes = on_minutes and has_no_seconds(@times[last + @stride])
    if not are_even(shortest, longest, on_minutes, signature.spread) { return none }

    last += @stride
    pauses += 1
  }

  last
}

spec fn is_in_step(pause_micros: Int, known_micros: Int, signature: Signature) -> Bool {
  pause_micros >= signature.min_pause.micros()
    and max(pause_micros, known_micros) <= 2 * min(pause_micros, known_micros)
}

// Whether a clog that starts at this click takes in the click before it too.
spec fn ticks_before(series: Series, at: Int, signature: Signature) -> Bool {
  is_in_step(pause(series, at - 1), pause(series, at - 1 + series.stride), signature)
}

// Whether a clog that ends at this click takes in the click after it too.
spec fn ticks_after(series: Series, at: Int, signature: Signature) -> Bool {
  next = at + 1 - series.stride
  is_in_step(pause(series, next), pause(series, next - series.stride), signature)
}

// A funnel's pace drifts as it fills and empties. So once it's known to be blocked, a slow pause
// only has to be within a factor of two of the known one beside it.
fn Series.keeps_pace(self, at: Int, known_at: Int, signature: Signature) -> Bool {
  proved require @times.is_sorted()
  claim result == is_in_step(pause(self, at), pause(self, known_at), signature)

  next = @pause_after(at) else return false
  known = @pause_after(known_at) else panic("the known pause is inside the clog")
  next >= signature.min_pause and next <= known * 2 and known <= next * 2
}

// Follows the ticking back from `first`, but not past `limit`.
fn Series.follow_back(self, first: Size, limit: Size, signature: Signature) -> Size {
  proved require @times.is_sorted(), limit <= first
  claim limit <= result <= first and (result == limit or not ticks_before(self, result, signature))
  claim every i in result + 1..first + 1 { ticks_before(self, i, signature) }

  var at = first
  while at > limit and @keeps_pace(at - 1, at - 1 + @stride, signature) { at -= 1 }
  at
}

fn Series.follow_on(self, last: Size, signature: Signature) -> Size {
  proved require @times.is_sorted(), last < @times.size
  claim last <= result < @times.size and not ticks_after(self, result, signature)
  claim every i in last..result { ticks_after(self, i, signature) }

  var at = last
  while @keeps_pace(at + 1 - @stride, at + 1 - 2 * @stride, signature) { at += 1 }
  at
}

spec fn is_dry_ticking(
  series: Series,
  stretch: Stretch,
  rain: [Span],
  signature: Signature,
) -> Bool {
  is_slow_and_even(series, stretch, signature)
    and not overlaps(rain, series.times[stretch.first], series.times[stretch.last])
}

// A stretch of ticking, followed back to the click at `from` and on to the one at `to`.
spec data Followed { from: Int, stretch: Stretch, to: Int }

spec fn is_followed(series: Series, followed: Followed, signature: Signature) -> Bool {
  0 <= followed.from <= followed.stretch.first
    and followed.stretch.last <= followed.to < series.times.size
    and every i in followed.from + 1..followed.stretch.first + 1 {
      ticks_before(series, i, signature)
    }
    and every i in followed.stretch.last..followed.to { ticks_after(series, i, signature) }
}

spec fn is_explained(time: Moment, series: Series, rain: [Span], signature: Signature) -> Bool {
  any followed: Followed {
    is_dry_ticking(series, followed.stretch, rain, signature)
      and is_followed(series, followed, signature)
      and series.times[followed.from] <= time <= series.times[followed.to]
  }
}

// Whether the clog holds as much of the stretch as it takes to judge it. With no stride, it holds
// all of it.
spec fn takes_in(clog: Span, stretch: Stretch, series: Series, signature: Signature) -> Bool {
  clog.start <= series.times[stretch.first]
    and clog.end - series.times[stretch.first] >= signature.min_length
    and series.times[stretch.first + 5 * series.stride] <= clog.end
    and (series.stride > 1 or series.times[stretch.last] <= clog.end)
}

spec fn is_whole(clog: Span, series: Series, signature: Signature) -> Bool {
  (any i, time in series.times {
    time == clog.start and not ticks_before(series, i, signature)
  })
    and (any i, time in series.times { time == clog.end and not ticks_after(series, i, signature) })
}

spec fn is_always_raining(series: Series, rain: [Span], signature: Signature) -> Bool {
  every time in series.times {
    any shower in rain {
      time <= shower.end and shower.start - time <= signature.min_length
    }
  }
}

// Whether the pauses keep lengthening: in any five, by more than the spread, and by more than a
// minute if they're on whole minutes.
spec fn is_dying_away(series: Series, signature: Signature) -> Bool {
  every at in 0..series.times.size - 5 * series.stride {
    is_too_long(
      pause(series, at + 4 * series.stride),
      pause(series, at),
      are_on_minutes(series, at, 5),
      signature,
    )
  }
}

pub spec fn are_clogs_of(
  found: [Span],
  series: Series,
  rain: [Span],
  signature: Signature,
) -> Bool {
  // Slow, even ticking with no rain is never missed.
  are_all_found = every stretch: Stretch {
    if is_dry_ticking(series, stretch, rain, signature) {
      any clog in found { takes_in(clog, stretch, series, signature) }
    }
  }

  // A clog runs from one click to another, and is followed for as long as it keeps pace.
  are_whole = every clog in found { is_whole(clog, series, signature) }

  // Nothing else is taken for a clog.
  are_explained = every time: Moment {
    if covers(found, time) { is_explained(time, series, rain, signature) }
  }

  are_all_found and are_whole and are_explained
}

// Returns the spans in which the funnel was blocked. `rain` is when other gauges show rain.
pub fn find(series: Series, rain: Timeline, signature: Signature) -> Timeline {
  proved require series.times.is_sorted()
  claim are_clogs_of(result.spans, series, rain.spans, signature)

  // However evenly a gauge ticks, it isn't blamed if the rain never stays away for a clog's length.
  claim if is_always_raining(series, rain.spans, signature) { result.spans.is_empty() }

  // Nor is dripping that dies away.
  claim if is_dying_away(series, signature) { result.spans.is_empty() }

  times = series.times
  var blocked = Timeline.new(), last_tick = 0

  // Clicks inside a clog are tried too. With a stride, a stretch from one may reach past its end.
  for at in 0..times.size {
    invariant if blocked.spans.last() is some(latest) {
      last_tick < times.size
        and latest.end == times[last_tick]
        and at > 0
        and latest.start <= times[at - 1]
        and not ticks_after(series, last_tick, signature)
    } else {
      last_tick == 0
    }

    invariant every stretch: Stretch {
      if stretch.first < at and is_dry_ticking(series, stretch, rain.spans, signature) {
        any clog in blocked.spans { takes_in(clog, stretch, series, signature) }
      }
    }

    invariant every clog in blocked.spans { is_whole(clog, series, signature) }
    invariant every time: Moment {
      if covers(blocked.spans, time) { is_explained(time, series, rain.spans, signature) }
    }

    even_until = series.even_stretch(at, signature) else continue
    spec found = stretch_of(series, at, even_until)
    if even_until <= last_tick {
      proof takes_in_all(blocked.spans[blocked.spans.size - 1], found, last_tick, series, signature)
      continue
    }

    if rain.is_near(Span { start: times[at], end: times[even_until] }, 0s) { continue }

    prove nth_pause(series, at, 4) == pause(series, at + 4 * series.stride)
    prove not is_dying_away(series, signature)
    spec before = blocked.spans
    first_tick = series.follow_back(max(at, last_tick), last_tick, signature)
    last_tick = series.follow_on(even_until, signature)
    blocked.add(Span { start: times[first_tick], end: times[last_tick] }, 0s)

    spec latest = blocked.spans[blocked.spans.size - 1]
    spec followed = Followed { from: min(first_tick, at), stretch: found, to: last_tick }
    proof explains(followed, series, rain.spans, signature)

    // Only the times that have just been explained were added.
    prove every time: Moment {
      if covers(blocked.spans, time) {
        covers(before, time) or times[first_tick] <= time <= times[last_tick]
      }
    }

    proof takes_in_all(latest, found, last_tick, series, signature)
  }

  blocked
}

// Ticks that really came at a perfectly even pace. Its times are in microseconds.
pub spec data Beat { start: Int, pace: Int }

// Whether the stretch is what a logger that records whole minutes would write for the beat.
pub spec fn is_log_of(beat: Beat, series: Series, stretch: Stretch) -> Bool {
  0 <= stretch.first < stretch.last < series.times.size
    and stretch.last == stretch.first + stretch.pauses * series.stride
    and every n in 0..stretch.pauses + 1 {
      series.times.get(stretch.first + n * series.stride) is some(written)
        and is_whole_minutes(written.micros())
        and 0 <= beat.start + n * beat.pace - written.micros() < 1m.micros()
    }
}

// A funnel that really ticks evenly, slowly and for long enough with no rain is found, even though
// its logger drops the seconds.
pub proof fn beat_is_found(
  beat: Beat,
  series: Series,
  stretch: Stretch,
  rain: Timeline,
  signature: Signature,
) {
  require series.times.is_sorted(), is_log_of(beat, series, stretch)
  require is_whole_minutes(signature.min_pause.micros())
  require is_whole_minutes(signature.min_length.micros())
  require beat.pace >= signature.min_pause.micros()
  require stretch.pauses >= 5, stretch.pauses * beat.pace >= signature.min_length.micros()
  require not overlaps(rain.spans, series.times[stretch.first], series.times[stretch.last])
  claim if find(series, rain, signature) returns found {
    any clog in found.spans { takes_in(clog, stretch, series, signature) }
  }

  prove is_slow_and_even(series, stretch, signature)
}

// Spots the slow, even ticking of a blocked funnel.
//
// Steady drizzle ticks evenly too, so the ticking has to go on while nothing feeds it. Leaves drip
// without rain too, but their pauses soon lengthen, and a funnel's hardly do.
import ./spans { Span, Timeline }

pub type PositiveDuration = Duration where it > 0s, "must be more than 0s"
pub type Spread = Int where 0 <= it <= 100

// What ticking has to be like to count as a clog.
pub data Signature {
  min_pause: PositiveDuration = 2m,
  min_length: PositiveDuration = 1h,
  spread: Spread = 30,  // the longest pause may be this many percent more than the shortest
}

// When each of a plot's funnels was blocked.
pub data Clogs { top: Timeline, ground: List<Timeline> }

// Fewer pauses than this are too often even by chance.
const min_pauses = 5

// A gauge's clicks, in order of time. A pause runs from any click to the one that's `stride` later,
// so that a gauge with a small bucket can be judged as one with a large bucket would be.
pub data Series { times: [Moment], stride: Stride }
pub type Stride = Size where it >= 1

fn Series.pause_after(self, at: Int) -> Duration? {
  (try @times.get(at + @stride)) - (try @times.get(at))
}

// Returns the last click of the shortest stretch from `first` that's long enough to judge, if that
// stretch is slow and even.
fn Series.even_stretch(self, first: Size, signature: Signature) -> Size? {
  var last = first, pauses = 0
  var shortest = try @pause_after(first), longest = shortest
  while pauses < min_pauses or @times[last] - @times[first] < signature.min_length {
    pause = try @pause_after(last)
    shortest = min(shortest, pause)
    longest = max(longest, pause)
    if shortest < signature.min_pause { return none }
    if i128(longest.micros()) * 100 > i128(shortest.micros()) * (100 + signature.spread) {
      return none
    }

    last += @stride
    pauses += 1
  }

  last
}

// A funnel's pace drifts as it fills and empties. So once it's known to be blocked, a slow pause
// only has to be within a factor of two of the known one beside it.
fn Series.keeps_pace(self, at: Int, known_at: Int, signature: Signature) -> Bool {
  pause = @pause_after(at) else return false
  known = @pause_after(known_at) else panic("the known pause is inside the clog")
  pause >= signature.min_pause and pause <= known * 2 and known <= pause * 2
}

// Follows the ticking back from `first`, but not past `limit`.
fn Series.follow_back(self, first: Size, limit: Size, signature: Signature) -> Size {
  var at = first
  while at > limit and @keeps_pace(at - 1, at - 1 + @stride, signature) { at -= 1 }
  at
}

fn Series.follow_on(self, last: Size, signature: Signature) -> Size {
  var at = last
  while @keeps_pace(at + 1 - @stride, at + 1 - 2 * @stride, signature) { at += 1 }
  at
}

// Returns the spans in which the funnel was blocked. `rain` is when other gauges show rain.
pub fn find(series: Series, rain: Timeline, signature: Signature) -> Timeline {
  times = series.times
  var blocked = Timeline.new(), last_tick = 0

  // Clicks inside a clog are tried too. With a stride, a stretch from one may reach past its end.
  for at in 0..times.size {
    even_until = series.even_stretch(at, signature) else continue
    if even_until <= last_tick { continue }
    if rain.is_near(Span { start: times[at], end: times[even_until] }, 0s) { continue }

    first_tick = series.follow_back(max(at, last_tick), last_tick, signature)
    last_tick = series.follow_on(even_until, signature)
    blocked.add(Span { start: times[first_tick], end: times[last_tick] }, 0s)
  }

  blocked
}

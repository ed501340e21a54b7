// Compares the survey with a slow model that goes through the day a minute at a time. The model is
// told when the clogs were. Finding those is tested in clogs.tests and by test/season.py.
import ./clogs { Signature }
import ./helpers { clicks_at, minute, plot_with }
import ./spans { Timeline }
import ./survey

type Which = Int where 0 <= it <= 3  // The last of these is the top gauge.
type Start = Int where 0 <= it <= 60
type Pause = Int where 0 <= it <= 40
type Count = Int where 1 <= it <= 10

// Evenly spaced clicks, so that clogs are common. The start is in tens of minutes.
data Burst { gauge: Which, start: Start, pause: Pause, count: Count }

const gap = 60
const lead = 10
const last_minute = 1100
const micrometers_per_tip = [200, 100, 500]

fn is_blocked(timeline: Timeline, from: Int, to: Int) -> Bool {
  timeline.spans.any(span => span.start <= minute(to) and minute(from) <= span.end)
}

// Returns the first and last minute of each storm.
fn model_storms(rain: [Int], drips: [Int], top_clogs: Timeline) -> List<(Int, Int)> {
  var found = List<(Int, Int)>(), start: Int? = none, quiet = 0
  for now in 0..=last_minute {
    is_top_blocked = is_blocked(top_clogs, now, now)
    is_raining = if is_top_blocked {
      drips.has(now) or top_clogs.spans.any(clog => clog.start == minute(now))
    } else {
      rain.has(now)
    }

    quiet = if drips.has(now) or (rain.has(now) and not is_top_blocked) { 0 } else { quiet + 1 }
    if start is none and is_raining { (start, quiet) = (now, 0) }
    if start is some(first) and quiet == gap {
      found.push((first, now - gap))
      start = none
    }
  }

  found
}

fn between(minutes: [Int], from: Int, to: Int) -> List<Int> {
  minutes.filter(at => from <= at <= to).sorted()
}

test "the survey matches a simple model" (bursts: List<Burst>) {
  var minutes = List.filled(4, List<Int>())
  for burst in bursts {
    for i in 0..burst.count {
      minutes[burst.gauge].push(burst.start * 10 + i * burst.pause)
    }
  }

  var clicks = clicks_at(:top, minutes[3])
  for gauge in 0..3 { clicks.append(clicks_at(:ground(gauge), minutes[gauge])) }
  found = survey.analyze(plot_with([0.2, 0.1, 0.5]), clicks, gap * 1m, lead * 1m, Signature {})

  var drips = List<Int>()
  for gauge in 0..3 {
    drips.append(minutes[gauge].filter(at => not is_blocked(found.clogs.ground[gauge], at, at)))
  }

  expected = model_storms(minutes[3], drips, found.clogs.top)
  expect found.measurements.size == expected.size
  expect found.division.strays.size == minutes[..3].sum(
    own => own.count(at => not expected.any(((from, to)) => from - lead <= at <= to))
  )

  for index, (from, to) in expected {
    storm = found.measurements[index]
    until_next = (expected.get(index + 1)?.0 else last_minute) - lead - 1
    rain = between(minutes[3], from - lead, until_next)
    expect (storm.span.start, storm.span.end) == (minute(from), minute(to))
    expect storm.rain_mm.units == rain.size * 200_000
    expect storm.showers == model_storms(rain, [], Timeline.new()).size

    var micrometers = 0, delays = List<Int>(), dripping = 0
    for gauge in 0..3 {
      own = between(minutes[gauge], from - lead, to)
      if own.is_empty() or is_blocked(found.clogs.ground[gauge], from - gap, to + gap) { continue }
      micrometers += own.size * micrometers_per_tip[gauge]
      delays.push(own[0] - from)
      dripping = max(dripping, own[own.size - 1] - rain[rain.size - 1])
    }

    if delays.is_empty() or is_blocked(found.clogs.top, from - gap, to + gap) {
      expect storm.throughfall is none
      continue
    }

    ground = storm.throughfall else panic("a gauge was working")
    share = 100.0 * F64(micrometers) / F64(delays.size * rain.size * 200)
    expect (F64(ground.share) - share).abs() <= 0.050001
    expect ground.mm.units == micrometers * 1000 / delays.size
    expect ground.delay
      == if delays.size == 2 { delays.sum() * 30s } else { delays.sorted()[delays.size / 2] * 1m }
    expect ground.dripping == dripping * 1m
  }
}

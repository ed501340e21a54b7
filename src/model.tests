// Compares the survey with a slow model, which is written from README.md and NOTES.md and shares no
// code with it. The model counts in minutes, and tries every click as the start of a clog.
import random
import ./clogs { Signature }
import ./helpers { clicks_of, draw_ticking, minute, plot_with }
import ./measure { Measurement, Status }
import ./plot { Millimeters, TipSize }
import ./spans { Timeline }
import ./survey

const gap = 60
const lead = 10
const last_minute = 1500
const top_micrometers = 200

// A first and a last minute.
data Period { from: Int, to: Int }

fn overlaps(periods: [Period], from: Int, to: Int) -> Bool {
  periods.any(period => period.from <= to and from <= period.to)
}

fn between(minutes: [Int], from: Int, to: Int) -> List<Int> {
  minutes.filter(at => from <= at <= to)
}

// Goes through the day a minute at a time.
fn model_storms(rain: [Int], drips: [Int], top_clogs: [Period] = []) -> List<Period> {
  var found = List<Period>(), start: Int? = none, quiet = 0
  for now in 0..=last_minute {
    is_top_blocked = overlaps(top_clogs, now, now)
    is_raining = if is_top_blocked {
      drips.has(now) or top_clogs.any(clog => clog.from == now)
    } else {
      rain.has(now)
    }

    quiet = if drips.has(now) or (rain.has(now) and not is_top_blocked) { 0 } else { quiet + 1 }
    if start is none and is_raining { (start, quiet) = (now, 0) }
    if start is some(from) and quiet == gap {
      found.push(Period { from, to: now - gap })
      start = none
    }
  }

  found
}

fn model_stride(own_micrometers: Int, witness_micrometers: Int) -> Int {
  max((F64(witness_micrometers) / F64(own_micrometers)).round().to_int() else panic("finite"), 1)
}

// Whether the pause from `at` is slow, and within a factor of two of the one from `beside`.
fn is_in_step(ticks: [Int], stride: Int, at: Int, beside: Int) -> Bool {
  if at < 0 or at + stride >= ticks.size { return false }
  (pause, known) = (ticks[at + stride] - ticks[at], ticks[beside + stride] - ticks[beside])
  pause >= 2 and max(pause, known) <= 2 * min(pause, known)
}

// `witness` is the minutes in which it may have rained, going by the other gauges.
fn model_clogs(ticks: [Int], stride: Int, witness: [Int]) -> List<Period> {
  showers = model_storms(witness, [])
  var found = List<Period>()
  for start in 0..ticks.size {
    ends = List.filled_by(ticks.size, i => i).filter(i => i >= start and (i - start) % stride == 0)
    end = ends.first_where(i => i - start >= 5 * stride and ticks[i] - ticks[start] >= 60)
      else continue
    pauses = ends.filter(i => i < end).map(i => ticks[i + stride] - ticks[i]).sorted()
    if pauses[0] < 2 or 10 * pauses[pauses.size - 1] > 13 * pauses[0] { continue }
    if overlaps(showers, ticks[start], ticks[end]) { continue }

    var first = start, last = end
    while is_in_step(ticks, stride, first - 1, first - 1 + stride) { first -= 1 }
    while is_in_step(ticks, stride, last + 1 - stride, last + 1 - 2 * stride) { last += 1 }
    found.push(Period { from: ticks[first], to: ticks[last] })
  }

  var joined = List<Period>()
  for clog in found.sorted_by(clog => clog.from) {
    if edit joined.last() is some(latest) and clog.from <= latest.to {
      latest.to = max(latest.to, clog.to)
    } else {
      joined.push(clog)
    }
  }

  joined
}

// A ground gauge, with its clicks in order.
data ModelGauge { micrometers: Int, clicks: List<Int>, clogs: List<Period> }

fn model_top_clogs(top: [Int], ground: [ModelGauge], drips: [Int]) -> List<Period> {
  var found = List<Period>()
  for storm in model_storms(top, drips) {
    counted = ground.filter(gauge => {
      not overlaps(gauge.clogs, storm.from - gap, storm.to + gap)
        and not between(gauge.clicks, storm.from - lead, storm.to).is_empty()
    })

    below = counted.flat_map(gauge => between(gauge.clicks, storm.from - lead, storm.to))
    first_drip = below.min() else continue
    stride = model_stride(top_micrometers, counted.map(gauge => gauge.micrometers).max() else 1)
    before_drips = List.filled_by(first_drip, at => at)
    found.append(model_clogs(between(top, storm.from, storm.to), stride, before_drips + below))
  }

  found
}

fn periods_of(timeline: Timeline) -> List<Period> {
  timeline.spans.map(span => Period {
    from: span.start.seconds() / 60,
    to: span.end.seconds() / 60,
  })
}

fn expect_ground_figures(
  found: Measurement,
  storm: Period,
  rain: [Int],
  ground: [ModelGauge],
  is_top_clogged: Bool,
) {
  var micrometers = 0, delays = List<Int>(), last_drip = storm.from
  for number, gauge in ground {
    own = between(gauge.clicks, storm.from - lead, storm.to)
    is_clogged = overlaps(gauge.clogs, storm.from - gap, storm.to + gap)
    status: Status = if is_clogged { :clogged } else if own.is_empty() { :silent } else { :working }
    expect (found.readings[number].status, found.readings[number].clicks) == (status, own.size)
    if status is not :working { continue }
    micrometers += own.size * gauge.micrometers
    delays.push(own[0] - storm.from)
    last_drip = max(last_drip, own[own.size - 1])
  }

  expect found.top == if is_top_clogged { :clogged } else { :working }
  if delays.is_empty() or is_top_clogged {
    expect found.throughfall is none
    return
  }

  figures = found.throughfall else panic("a gauge was working")
  share = 100.0 * F64(micrometers) / F64(delays.size * rain.size * top_micrometers)
  expect (F64(figures.share) - share).abs() <= 0.050001
  expect figures.mm.units == micrometers * 1000 / delays.size
  expect figures.delay
    == if delays.size == 2 { delays.sum() * 30s } else { delays.sorted()[delays.size / 2] * 1m }
  expect figures.dripping == max(last_drip - rain[rain.size - 1], 0) * 1m
}

// The last list of minutes is the top gauge's. They may be in any order.
fn expect_same_as_model(minutes: [List<Int>], tips: [Int]) {
  plot = plot_with(tips.map(tip => TipSize(Millimeters.units(tip * 1000))))
  found = survey.analyze(plot, clicks_of(minutes), gap * 1m, lead * 1m, Signature {})

  top = minutes[3].sorted()
  ground = List.filled_by(3, number => {
    own = minutes[number].sorted()
    stride = model_stride(tips[number], top_micrometers)
    ModelGauge { micrometers: tips[number], clicks: own, clogs: model_clogs(own, stride, top) }
  })

  drips = ground.flat_map(gauge => gauge.clicks.filter(at => not overlaps(gauge.clogs, at, at)))
  top_clogs = model_top_clogs(top, ground, drips)
  expect found.clogs.ground.map(periods_of) == ground.map(gauge => gauge.clogs)
  expect periods_of(found.clogs.top) == top_clogs

  storms = model_storms(top, drips, top_clogs)
  expect found.measurements.size == storms.size
  expect found.division.strays.size
    == ground.sum(gauge => gauge.clicks.count(at => not overlaps(storms, at, at + lead)))

  for index, storm in storms {
    measured = found.measurements[index]
    next_start = storms.get(index + 1)?.from else last_minute
    rain = between(top, storm.from - lead, next_start - lead - 1)
    expect (measured.span.start, measured.span.end) == (minute(storm.from), minute(storm.to))
    expect measured.rain_mm?.units == rain.size * top_micrometers * 1000
    expect measured.showers == model_storms(rain, []).size

    is_top_clogged = overlaps(top_clogs, storm.from - gap, storm.to + gap)
    expect_ground_figures(measured, storm, rain, ground, is_top_clogged)
  }
}

type Which = Int where 0 <= it <= 3  // The last of these is the top gauge.
type Start = Int where 0 <= it <= 60
type Pause = Int where 0 <= it <= 40
type Count = Int where 1 <= it <= 10

// Evenly spaced clicks, so that clogs are common. The start is in tens of minutes.
data Burst { gauge: Which, start: Start, pause: Pause, count: Count }

test "the survey matches a simple model" (bursts: List<Burst>) {
  var minutes = List.filled(4, List<Int>())
  for burst in bursts {
    for i in 0..burst.count {
      minutes[burst.gauge].push(burst.start * 10 + i * burst.pause)
    }
  }

  expect_same_as_model(minutes, [200, 100, 500])
}

test "the survey matches the model on long, uneven ticking" (seed: Int) {
  var rng = random.new(seed)
  minutes = draw_ticking(edit rng)
  expect_same_as_model(minutes, [[200, 100, 500], [200, 254, 70], [50, 100, 200]][rng.below(3)])
}

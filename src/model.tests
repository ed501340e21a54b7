// Compares the survey with a slow model, which is written from README.md and NOTES.md and shares no
// code with it. The model counts in minutes, and tries every click as the start of a clog.
import random
import ./clogs { Signature }
import ./helpers { plot_clicks, draw_ticking, minute, outage, plot_with }
import ./measure { Measurement, Status }
import ./plot { GaugeId, Millimeters, TipSize }
import ./spans { Timeline }
import ./survey

const gap = 60
const lead = 10
const last_minute = 1500
const top_micrometers = 200

// A first and a last minute.
data Period { from: Int, to: Int }

fn overlaps(periods: [Period], from: Int, to: Int) -> Bool {
  periods.any(period => period.from <= to and from <= period.to)
}

fn between(minutes: [Int], from: Int, to: Int) -> List<Int> {
  minutes.filter(at => from <= at <= to)
}

// Goes through the day a minute at a time.
fn model_storms(
  rain: [Int],
  drips: [Int],
  top_clogs: [Period] = [],
  top_outages: [Period] = [],
) -> List<Period> {
  var found = List<Period>(), start: Int? = none, quiet = 0
  for now in 0..=last_minute {
    is_top_blocked = overlaps(top_clogs, now, now)
    is_raining = if is_top_blocked {
      drips.has(now) or top_clogs.any(clog => clog.from == now)
    } else {
      rain.has(now) or (drips.has(now) and overlaps(top_outages, now, now))
    }

    quiet = if drips.has(now) or (rain.has(now) and not is_top_blocked) { 0 } else { quiet + 1 }
    if start is none and is_raining { (start, quiet) = (now, 0) }
    if start is some(from) and quiet == gap {
      found.push(Period { from, to: now - gap })
      start = none
    }
  }

  found
}

fn model_stride(own_micrometers: Int, witness_micrometers: Int) -> Int {
  max((F64(witness_micrometers) / F64(own_micrometers)).round().to_int() else panic("finite"), 1)
}

// Whether the pause from `at` is slow, and within a factor of two of the one from `beside`.
fn is_in_step(ticks: [Int], stride: Int, at: Int, beside: Int) -> Bool {
  if at < 0 or at + stride >= ticks.size { return false }
  (pause, known) = (ticks[at + stride] - ticks[at], ticks[beside + stride] - ticks[beside])
  pause >= 2 and max(pause, known) <= 2 * min(pause, known)
}

// `witness` is the minutes in which it may have rained, going by the other gauges.
fn model_clogs(ticks: [Int], stride: Int, witness: [Int]) -> List<Period> {
  showers = model_storms(witness, [])
  var found = List<Period>()
  for start in 0..ticks.size {
    ends = List.filled_by(ticks.size, i => i).filter(i => i >= start and (i - start) % stride == 0)
    end = ends.first_where(i => i - start >= 5 * stride and ticks[i] - ticks[start] >= 60)
      else continue
    pauses = ends.filter(i => i < end).map(i => ticks[i + stride] - ticks[i]).sorted()
    (shortest, longest) = (pauses[0], pauses[pauses.size - 1])
    is_even = 10 * longest <= 13 * shortest or longest == shortest + 1  // All times are minutes.
    if shortest < 2 or not is_even { continue }
    if overlaps(showers, ticks[start], ticks[end]) { continue }

    var first = start, last = end
    while is_in_step(ticks, stride, first - 1, first - 1 + stride) { first -= 1 }
    while is_in_step(ticks, stride, last + 1 - stride, last + 1 - 2 * stride) { last += 1 }
    found.push(Period { from: ticks[first], to: ticks[last] })
  }

  var joined = List<Period>()
  for clog in found.sorted_by(clog => clog.from) {
    if edit joined.last() is some(latest) and clog.from <= latest.to {
      latest.to = max(latest.to, clog.to)
    } else {
      joined.push(clog)
    }
  }

  joined
}

// A ground gauge, with its remaining clicks in order.
data ModelGauge { micrometers: Int, clicks: List<Int>, clogs: List<Period>, outages: List<Period> }

fn model_status(clogs: [Period], outages: [Period], storm: Period) -> Status {
  if overlaps(outages, storm.from - gap, storm.to + gap) { return :out_of_service }
  if overlaps(clogs, storm.from - gap, storm.to + gap) { :clogged } else { :working }
}

fn ModelGauge.status(self, storm: Period) -> Status {
  status = model_status(@clogs, @outages, storm)
  has_clicked = not between(@clicks, storm.from - lead, storm.to).is_empty()
  if status is :working and not has_clicked { :silent } else { status }
}

fn model_top_clogs(
  top: [Int],
  top_outages: [Period],
  ground: [ModelGauge],
  drips: [Int],
) -> List<Period> {
  var found = List<Period>()
  for storm in model_storms(top, drips, top_outages: top_outages) {
    counted = ground.filter(gauge => gauge.status(storm) is :working)
    below = counted.flat_map(gauge => between(gauge.clicks, storm.from - lead, storm.to))
    first_drip = below.min() else continue
    stride = model_stride(top_micrometers, counted.map(gauge => gauge.micrometers).min() else 1)
    before_drips = List.filled_by(first_drip, at => at)
    found.append(model_clogs(between(top, storm.from, storm.to), stride, before_drips + below))
  }

  found
}

fn periods_of(timeline: Timeline) -> List<Period> {
  timeline.spans.map(span => Period {
    from: span.start.seconds() / 60,
    to: span.end.seconds() / 60,
  })
}

fn expect_ground_figures(
  found: Measurement,
  storm: Period,
  rain: [Int],
  ground: [ModelGauge],
  top: Status,
) {
  var micrometers = 0, delays = List<Int>(), last_drip = storm.from
  for number, gauge in ground {
    own = between(gauge.clicks, storm.from - lead, storm.to)
    status = gauge.status(storm)
    expect (found.readings[number].status, found.readings[number].clicks) == (status, own.size)
    if status is not :working { continue }
    micrometers += own.size * gauge.micrometers
    delays.push(own[0] - storm.from)
    last_drip = max(last_drip, own[own.size - 1])
  }

  expect found.top == top
  if delays.is_empty() or top is not :working {
    expect found.throughfall is none
    return
  }

  figures = found.throughfall else panic("a gauge was working")
  share = 100.0 * F64(micrometers) / F64(delays.size * rain.size * top_micrometers)
  expect (F64(figures.share) - share).abs() <= 0.050001
  expect figures.mm.units == micrometers * 1000 / delays.size
  expect figures.delay
    == if delays.size == 2 { delays.sum() * 30s } else { delays.sorted()[delays.size / 2] * 1m }
  expect figures.dripping == max(last_drip - rain[rain.size - 1], 0) * 1m
}

// A row of the log. Gauge 3 is the top one, and 4 stands for every gauge.
data ModelOutage { gauge: Size, period: Period }

fn outages_of(gauge: Int, log: [ModelOutage]) -> List<Period> {
  log.filter(row => row.gauge == gauge or row.gauge == 4).map(row => row.period)
}

fn remaining(clicks: [Int], outages: [Period]) -> List<Int> {
  clicks.filter(at => not overlaps(outages, at, at)).sorted()
}

const logged_gauges: List<GaugeId?> = [:ground(0), :ground(1), :ground(2), :top, none]

// The last list of minutes is the top gauge's. They may be in any order.
fn expect_same_as_model(minutes: [List<Int>], tips: [Int], log: [ModelOutage] = []) {
  plot = plot_with(tips.map(tip => TipSize(Millimeters.units(tip * 1000))))
  rows = log.map(row => outage(logged_gauges[row.gauge], row.period.from, row.period.to))
  found = survey.analyze(plot, plot_clicks(minutes), gap * 1m, lead * 1m, Signature {}, rows)

  top_outages = outages_of(3, log)
  top = remaining(minutes[3], top_outages)
  as_if_top =
    top + helpers.ticking(0, last_minute - gap, 1).filter(at => overlaps(top_outages, at, at))
  ground = List.filled_by(3, number => {
    outages = outages_of(number, log)
    own = remaining(minutes[number], outages)
    stride = model_stride(tips[number], top_micrometers)
    ModelGauge {
      micrometers: tips[number],
      clicks: own,
      clogs: model_clogs(own, stride, as_if_top),
      outages,
    }
  })

  drips = ground.flat_map(gauge => gauge.clicks.filter(at => not overlaps(gauge.clogs, at, at)))
  top_clogs = model_top_clogs(top, top_outages, ground, drips)
  expect found.clogs.ground.map(periods_of) == ground.map(gauge => gauge.clogs)
  expect periods_of(found.clogs.top) == top_clogs

  storms = model_storms(top, drips, top_clogs, top_outages)
  expect found.measurements.size == storms.size
  during_outages = minutes.sum(all => all.size) - top.size - ground.sum(gauge => gauge.clicks.size)
  expect found.division.strays.size
    == during_outages
      + ground.sum(gauge => gauge.clicks.count(at => not overlaps(storms, at, at + lead)))

  for index, storm in storms {
    measured = found.measurements[index]
    next_start = storms.get(index + 1)?.from else last_minute
    rain = between(top, storm.from - lead, next_start - lead - 1)
    expect (measured.span.start, measured.span.end) == (minute(storm.from), minute(storm.to))
    top_status = model_status(top_clogs, top_outages, storm)
    if top_status is :out_of_service {
      expect measured.rain_mm is none and measured.showers is none
    } else {
      expect measured.rain_mm?.units == rain.size * top_micrometers * 1000
      expect measured.showers == model_storms(rain, []).size
    }

    expect_ground_figures(measured, storm, rain, ground, top_status)
  }
}

type Which = Int where 0 <= it <= 3  // The last of these is the top gauge.
type Start = Int where 0 <= it <= 60
type Pause = Int where 0 <= it <= 40
type Count = Int where 1 <= it <= 10

// Evenly spaced clicks, so that clogs are common. The start is in tens of minutes.
data Burst { gauge: Which, start: Start, pause: Pause, count: Count }

test "the survey matches a simple model" (bursts: List<Burst>) {
  var minutes = List.filled(4, List<Int>())
  for burst in bursts {
    for i in 0..burst.count {
      minutes[burst.gauge].push(burst.start * 10 + i * burst.pause)
    }
  }

  expect_same_as_model(minutes, [200, 100, 500])
}

test "the survey matches the model on long, uneven ticking" (seed: Int) {
  var rng = random.new(seed)
  minutes = draw_ticking(edit rng)
  expect_same_as_model(minutes, [[200, 100, 500], [200, 254, 70], [50, 100, 200]][rng.below(3)])
}

// Some outages last an instant, and some to the end of the day. Many end on a click, or just the
// gap from one.
fn draw_log(edit rng: random.Rng, clicks: [Int]) -> List<ModelOutage> {
  var log = List<ModelOutage>()
  for _ in 0..1 + rng.below(5) {
    near_a_click =
      clicks[rng.below(clicks.size)] + [0, 0, gap, -gap][rng.below(4)] + rng.below(3) - 1
    edge = max(if rng.below(2) == 0 { near_a_click } else { rng.below(900) }, 0)
    length = [0, rng.below(20), rng.below(200), rng.below(last_minute)][rng.below(4)]
    from = if rng.below(2) == 0 { edge } else { edge - length }
    log.push(ModelOutage { gauge: rng.below(5), period: Period { from, to: from + length } })
  }

  log
}

test "the survey matches the model with a log of outages" (seed: Int) {
  var rng = random.new(seed)
  minutes = draw_ticking(edit rng)
  log = draw_log(edit rng, minutes.flat_map(own => copy own))
  expect_same_as_model(minutes, [[200, 100, 500], [200, 254, 70]][rng.below(2)], log)
}

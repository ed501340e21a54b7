// Works out a storm's rainfall, its delay at ground level, and the share that reached the ground.
import ./clicks { MarkedClick }
import ./clogs { Clogs }
import ./outages { Outage, Outages, was_out }
import ./plot { Millimeters, Plot }
import ./spans { Span, Timeline, is_near_any }
import ./storms { Gap, Storm }

pub type Percent = Decimal(1)
pub type Catch = Millimeters where it >= 0

pub table Status | label: Str {
  working        | "working"
  silent         | "silent"
  clogged        | "clogged"
  out_of_service | "out of service"
}

// What one ground gauge recorded in one storm. With no clicks, it has no span.
pub data Reading { status: Status, clicks: Size, mm: Catch, span: Span? }

// The figures that come from the storm's working ground gauges.
pub data Throughfall {
  gauges: Size,
  mm: Catch,           // their mean catch, rounded down to a millionth
  share: Percent,      // that mean as a share of the rain, which may be over 100
  delay: Duration,     // their median wait from the top gauge's first click to their own
  dripping: Duration,  // how long the last of them went on after the rain
}

pub data Measurement {
  span: Span,
  showers: Size?,             // none if the top gauge was out of service
  rain_mm: Catch?,            // likewise
  top: Status,                // never silent
  readings: List<Reading>,    // one for each of the plot's ground gauges
  throughfall: Throughfall?,  // none unless the top gauge and a ground gauge were working
}

// The storm's rain in millionths of a millimeter, or 0 if it's unknown.
pub spec fn shown_rain(storm: Measurement) -> Int { storm.rain_mm?.units else 0 }

// One gauge's wait from the start of the rain. Only a working top gauge shows when that was.
pub fn Measurement.delay_of(self, reading: Reading) -> Duration? {
  if @top is not :working or reading.status is not :working { return none }
  caught = reading.span else panic("a working gauge has clicked")
  caught.start - @span.start
}

spec fn click_count(gauge: Int, clicks: [MarkedClick]) -> Int {
  clicks.count(click => click.gauge is :ground(number) and number == gauge)
}

// A gauge counts if it clicked and no clog or outage was near, whatever it caught.
spec fn is_reading_of(
  reading: Reading,
  gauge: Size,
  storm: Storm,
  plot: Plot,
  clogs: [Timeline],
  log: [Outage],
  gap: Duration,
) -> Bool {
  clicks = click_count(gauge, storm.clicks)
  was_blocked = is_near_any(storm.span, clogs[gauge].spans, gap)
  is_out = was_out(log, :ground(gauge), storm.span, gap)
  reading.clicks == clicks
    and reading.mm.units == clicks * plot.ground[gauge].mm_per_tip.units
    and (reading.status is :out_of_service) == is_out
    and (reading.status is :clogged) == (was_blocked and not is_out)
    and (reading.status is :working) == (clicks > 0 and not was_blocked and not is_out)
}

// The mean and the share come from the working gauges alone, and the share is off by at most half
// of its last digit.
spec fn is_average_of(found: Throughfall, readings: [Reading], rain_mm: Millimeters) -> Bool {
  working = readings.filter(reading => reading.status is :working)
  total = working.sum(reading => reading.mm.units)
  rain_on_all = working.size * rain_mm.units
  found.gauges == working.size
    and found.mm.units * working.size <= total < (found.mm.units + 1) * working.size
    and -rain_on_all <= 2 * (found.share.units * rain_on_all - 1000 * total) <= rain_on_all
}

// A gauge's clicks in a storm, before they're judged.
data Tally { clicks: Size = 0, span: Span? = none }

fn tally_ground(clicks: [MarkedClick], gauges: Size) -> List<Tally> {
  claim result.size == gauges
  claim every gauge, tally in result { tally.clicks == click_count(gauge, clicks) }

  var tallies = List.filled(gauges, Tally {})
  for click in clicks {
    :ground(number) = click.gauge else continue
    edit tally = tallies[number]
    tally.clicks += 1
    tally.span = Span { start: tally.span?.start else click.time, end: click.time }
  }

  tallies
}

// How much a gauge caught plays no part, since leaves can funnel several times the rain into one.
fn status_of(tally: Tally, is_clogged: Bool, is_out: Bool) -> Status {
  if is_out { return :out_of_service }
  if is_clogged { :clogged } else if tally.clicks == 0 { :silent } else { :working }
}

// A blocked funnel may not start to tick until the other gauges have finished, so a clog spoils the
// storms within the gap of it as well. So does an outage.
fn read_gauges(
  storm: Storm,
  plot: Plot,
  clogs: [Timeline],
  outages: Outages,
  gap: Gap,
) -> List<Reading> {
  require clogs.size == plot.ground.size
  claim result.size == plot.ground.size
  claim every gauge, reading in result {
    is_reading_of(reading, gauge, storm, plot, clogs, outages.log, gap)
  }

  tallies = tally_ground(storm.clicks, plot.ground.size)
  List.filled_by(plot.ground.size, number => Reading {
    status: status_of(
      tallies[number],
      clogs[number].is_near(storm.span, gap),
      outages.is_ground_out(number, storm.span, gap),
    ),
    clicks: tallies[number].clicks,
    mm: plot.ground[number].mm_per_tip * tallies[number].clicks,
    span: tallies[number].span,
  })
}

fn median(durations: [Duration]) -> Duration {
  require durations.size > 0

  in_order = durations.sorted()
  (in_order[(in_order.size - 1) / 2] + in_order[in_order.size / 2]) / 2
}

fn throughfall_of(readings: [Reading], rain: Span, rain_mm: Millimeters) -> Throughfall? {
  require rain_mm > 0
  claim (result is not none) == readings.any(reading => reading.status is :working)
  claim if result is some(found) { is_average_of(found, readings, rain_mm) }
  claim if result is some(found)
      and readings.all(reading => reading.status is not :working or reading.mm >= 0.001) {
    found.mm >= 0.001
  }

  working = readings.filter(reading => reading.status is :working)
  if working.is_empty() { return none }

  total = working.sum(reading => reading.mm.units)
  rain_on_all = i128(working.size) * rain_mm.units
  tenths_of_percent = Int((2000 * i128(total) + rain_on_all) / (2 * rain_on_all))
  catches = working.map(reading => reading.span else panic("a working gauge has clicked"))
  last_drip = catches.map(span => span.end).max() else panic("there's a working gauge")
  Throughfall {
    gauges: working.size,
    mm: Millimeters.units(total / working.size),
    share: Percent.units(tenths_of_percent),
    delay: median(catches.map(span => span.start - rain.start)),
    dripping: max(last_drip - rain.end, 0s),
  }
}

// All the rules of a measurement. Any function that passes one on should claim this.
pub spec fn is_measurement_of(
  found: Measurement,
  storm: Storm,
  plot: Plot,
  clogs: Clogs,
  log: [Outage],
  gap: Duration,
) -> Bool {
  top_clicks = storm.clicks.count(click => click.gauge is :top)
  was_top_blocked = is_near_any(storm.span, clogs.top.spans, gap)
  was_top_out = was_out(log, :top, storm.span, gap)
  is_top_right = if was_top_out {
    found.top is :out_of_service and found.showers is none and found.rain_mm is none
  } else {
    found.rain_mm is some(rain_mm)
      and rain_mm.units == top_clicks * plot.top.mm_per_tip.units
      and found.showers is not none
      and found.top == if was_top_blocked { :clogged } else { :working }
  }

  are_readings_right = found.readings.size == plot.ground.size
    and clogs.ground.size == plot.ground.size
    and every gauge, reading in found.readings {
      is_reading_of(reading, gauge, storm, plot, clogs.ground, log, gap)
    }

  // There's an average just when there's something to make it from. However many gauges fail, the
  // forest floor is never reported as dry.
  can_average = not was_top_blocked
    and not was_top_out
    and found.readings.any(reading => reading.status is :working)
  is_average_right = if found.throughfall is some(ground) {
    can_average
      and found.rain_mm is some(rain_mm)
      and is_average_of(ground, found.readings, rain_mm)
      and ground.mm >= 0.001
  } else {
    not can_average
  }

  found.span == storm.span and is_top_right and are_readings_right and is_average_right
}

pub fn measure(storm: Storm, plot: Plot, clogs: Clogs, outages: Outages, gap: Gap) -> Measurement {
  require clogs.ground.size == plot.ground.size
  proved require storms.are_in_order(storm.clicks)
  proved require storm.clicks.any(click => click.gauge is :top)
    or spans.covers(clogs.top.spans, storm.span.start)
    or was_out(outages.log, :top, spans.instant(storm.span.start), 0s)
  claim is_measurement_of(result, storm, plot, clogs, outages.log, gap)

  readings = read_gauges(storm, plot, clogs.ground, outages, gap)
  if outages.is_top_out(storm.span, gap) {
    return Measurement {
      span: storm.span,
      showers: none,
      rain_mm: none,
      top: :out_of_service,
      readings,
      throughfall: none,
    }
  }

  rain = storm.clicks.filter(click => click.gauge is :top).map(click => click.time)
  rain_mm = plot.top.mm_per_tip * rain.size
  top: Status = if clogs.top.is_near(storm.span, gap) { :clogged } else { :working }
  throughfall = if top is not :working {
    none
  } else {
    last_rain = rain.last() else panic("a storm starts at the top unless that funnel is blocked")
    throughfall_of(readings, Span { start: storm.span.start, end: last_rain }, rain_mm)
  }

  Measurement {
    span: storm.span,
    showers: spans.runs_of(rain, gap).spans.size,
    rain_mm,
    top,
    readings,
    throughfall,
  }
}

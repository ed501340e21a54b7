// Works out a storm's rainfall, its delay at ground level, and the share that reached the ground.
import ./clogs { Clogs }
import ./plot { Millimeters, Plot }
import ./spans { Span, Timeline }
import ./storms { Click, Gap, Storm }

pub type Percent = Decimal(1)

pub type Status = working | silent | clogged

// What one ground gauge recorded in one storm. With no clicks, it has no span.
pub data Reading { status: Status, clicks: Size, mm: Millimeters, span: Span? }

// The figures that come from the storm's working ground gauges.
pub data Throughfall {
  gauges: Size,
  mm: Millimeters,     // their mean catch, rounded down to a millionth
  share: Percent,      // that mean as a share of the rain, which may be over 100
  delay: Duration,     // their median wait from the start of the rain to their first click
  dripping: Duration,  // how long the last of them went on after the rain
}

pub data Measurement {
  span: Span,
  showers: Size,
  rain_mm: Millimeters,
  is_top_clogged: Bool,
  readings: List<Reading>,    // one for each of the plot's ground gauges
  throughfall: Throughfall?,  // none if the top gauge was clogged, or no ground gauge was working
}

// A gauge's clicks in a storm, before they're judged.
data Tally { clicks: Size = 0, span: Span? = none }

fn tally_ground(clicks: [Click], gauges: Size) -> List<Tally> {
  var tallies = List.filled(gauges, Tally {})
  for click in clicks {
    (:ground(number) | :clogged(number)) = click.source else continue
    edit tally = tallies[number]
    tally.clicks += 1
    tally.span = Span { start: tally.span?.start else click.time, end: click.time }
  }

  tallies
}

// How much a gauge caught plays no part, since leaves can funnel several times the rain into one.
fn status_of(tally: Tally, is_clogged: Bool) -> Status {
  if is_clogged { :clogged } else if tally.clicks == 0 { :silent } else { :working }
}

// A blocked funnel may not start to tick until the other gauges have finished, so a clog spoils the
// storms within the gap of it as well.
fn read_gauges(storm: Storm, plot: Plot, clogs: [Timeline], gap: Gap) -> List<Reading> {
  tallies = tally_ground(storm.clicks, plot.ground.size)
  List.filled_by(plot.ground.size, number => Reading {
    status: status_of(tallies[number], clogs[number].is_near(storm.span, gap)),
    clicks: tallies[number].clicks,
    mm: plot.ground[number].mm_per_tip * tallies[number].clicks,
    span: tallies[number].span,
  })
}

fn median(durations: [Duration]) -> Duration {
  require durations.size > 0

  in_order = durations.sorted()
  (in_order[(in_order.size - 1) / 2] + in_order[in_order.size / 2]) / 2
}

fn throughfall_of(readings: [Reading], rain: Span, rain_mm: Millimeters) -> Throughfall? {
  require rain_mm > 0

  working = readings.filter(reading => reading.status is :working)
  if working.is_empty() { return none }

  total = working.sum(reading => reading.mm.units)
  tenths_of_percent = total.mul_div(1000, working.size * rain_mm.units, :half_up)
    else panic("the range of a tip's size keeps a share from overflowing")
  catches = working.map(reading => reading.span else panic("a working gauge has clicked"))
  last_drip = catches.map(span => span.end).max() else panic("there's a working gauge")
  Throughfall {
    gauges: working.size,
    mm: Millimeters.units(total / working.size),
    share: Percent.units(tenths_of_percent),
    delay: median(catches.map(span => span.start - rain.start)),
    dripping: max(last_drip - rain.end, 0s),
  }
}

pub fn measure(storm: Storm, plot: Plot, clogs: Clogs, gap: Gap) -> Measurement {
  rain = storm.clicks.filter(click => click.source is :top).map(click => click.time)
  last_rain = rain.last() else panic("a storm starts with rain")
  rain_mm = plot.top.mm_per_tip * rain.size
  readings = read_gauges(storm, plot, clogs.ground, gap)
  is_top_clogged = clogs.top.is_near(storm.span, 0s)
  rain_span = Span { start: storm.span.start, end: last_rain }
  Measurement {
    span: storm.span,
    showers: spans.runs_of(rain, gap).spans.size,
    rain_mm,
    is_top_clogged,
    throughfall: if is_top_clogged { none } else { throughfall_of(readings, rain_span, rain_mm) },
    readings,
  }
}

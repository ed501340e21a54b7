// Judges whether the top funnel was blocked, by what the ground gauges show of the rain.
import ./clogs { Series, Signature, stride_for }
import ./outages { Outages }
import ./plot { Plot, TipSize }
import ./spans { Span, Timeline }
import ./storms { Division, Gap, Storm }

spec fn is_top_click(time: Moment, division: Division) -> Bool {
  any storm in division.storms { storm.clicks.has(storms.rain_at(time)) }
}

// The drips of the ground gauges that count in a storm, and the smallest bucket among those gauges.
// That one would be the first to show a drizzle, so a larger one beside it needs no more ticks.
data Witnesses { drips: List<Moment>, smallest_tip: TipSize }

// A ground gauge that's silent, out of service or blocked itself shows neither rain nor quiet.
// Returns none if they all are.
fn witnesses_of(
  storm: Storm,
  plot: Plot,
  ground_clogs: [Timeline],
  outages: Outages,
  gap: Gap,
) -> Witnesses? {
  is_faulty = List.filled_by(plot.ground.size, number => {
    ground_clogs[number].is_near(storm.span, gap) or outages.is_ground_out(number, storm.span, gap)
  })

  drips = storm.clicks.filter(click => {
    click.state is :sound and click.gauge is :ground(number) and not is_faulty[number]
  })

  smallest_tip = try drips.map(drip => plot.gauge(drip.gauge).mm_per_tip).min()
  Witnesses { drips: drips.map(drip => drip.time), smallest_tip }
}

// It may be raining while the ground drips, and before its first drip too, since dry leaves can
// hold all of a drizzle.
fn possible_rain(storm: Storm, drips: [Moment], gap: Gap) -> Timeline {
  var rain = Timeline.new()
  rain.add(Span { start: min(storm.span.start, drips[0]), end: drips[0] }, gap)
  for drip in drips { rain.add(spans.instant(drip), gap) }
  rain
}

// The top funnel is blocked if it ticks on while the ground shows that it isn't raining.
pub fn find_clogs(
  plot: Plot,
  division: Division,
  ground_clogs: [Timeline],
  outages: Outages,
  gap: Gap,
  signature: Signature,
) -> Timeline {
  proved require every storm in division.storms { storms.are_in_order(storm.clicks) }

  claim every clog in result.spans { is_top_click(clog.start, division) }

  var blocked = Timeline.new()
  for storm in division.storms {
    invariant every clog in blocked.spans { is_top_click(clog.start, division) }

    Witnesses { drips, smallest_tip } =
      witnesses_of(storm, plot, ground_clogs, outages, gap) else continue
    stride = stride_for(plot.top.mm_per_tip, smallest_tip)
    ticks = storm.clicks.filter(click => click.gauge is :top and click.state is :sound)
    times = ticks.map(click => click.time)
    found = clogs.find(Series { times, stride }, possible_rain(storm, drips, gap), signature)
    for span in found.spans { blocked.add(span, 0s) }
  }

  blocked
}

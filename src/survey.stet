// Runs the whole analysis of a plot's clicks.
import ./clicks { Click, MarkedClick }
import ./clogs { Clogs, Series, Signature, Stride, is_nearest_stride, stride_for }
import ./measure { Measurement }
import ./outages { Outage, Outages, are_outages_of, was_out, with_outage_mark }
import ./plot { GaugeId, Plot }
import ./spans { Span, Timeline, covers }
import ./storms { Division, Gap, Lead, Storm }
import ./top_funnel

part proofs/survey

pub data Survey {
  plot: Plot,
  gap: Gap,
  clogs: Clogs,
  division: Division,
  measurements: List<Measurement>,  // one for each storm of the division
  repeats: Size,                    // clicks with the same gauge and time as an earlier one
}

// The times of each gauge's clicks while it was in service, in order.
data Records { top: List<Moment>, ground: List<List<Moment>> }

spec fn times_of(gauge: GaugeId, clicks: [MarkedClick]) -> [Moment] {
  clicks
    .filter(click => click.gauge == gauge and click.state is not :out_of_service)
    .map(click => click.time)
}

spec fn are_times_of(times: [Moment], gauge: GaugeId, clicks: [MarkedClick]) -> Bool {
  times.is_sorted() and is_permutation(times, times_of(gauge, clicks))
}

spec fn are_records_of(records: Records, plot: Plot, clicks: [MarkedClick]) -> Bool {
  are_times_of(records.top, :top, clicks)
    and records.ground.size == plot.ground.size
    and every number, times in records.ground { are_times_of(times, :ground(number), clicks) }
}

fn records_of(plot: Plot, clicks: [MarkedClick]) -> Records {
  claim are_records_of(result, plot, clicks)

  var top = List<Moment>(), ground = List.filled(plot.ground.size, List<Moment>())
  for at, click in clicks {
    invariant top == times_of(:top, clicks[..at])
    invariant every number, times in ground { times == times_of(:ground(number), clicks[..at]) }

    if click.state is :out_of_service { continue }
    match click.gauge {
      :top => top.push(click.time)
      :ground(number) => ground[number].push(click.time)
    }
  }

  top.sort()
  for edit times in ground { times.sort() }

  Records { top, ground }
}

fn count_repeats(times: [Moment]) -> Size { times.size - times.chunks_by(time => time).size }

spec fn may_have_clicked(time: Moment, top: [Moment], log: [Outage]) -> Bool {
  top.has(time) or was_out(log, :top, spans.instant(time), 0s)
}

// Whether the pause holds the time, is at most the gap, and may have had a click at each end.
spec fn is_shower_pause(
  pause: Span,
  time: Moment,
  top: [Moment],
  log: [Outage],
  gap: Duration,
) -> Bool {
  pause.start <= time <= pause.end
    and pause.end - pause.start <= gap
    and may_have_clicked(pause.start, top, log)
    and may_have_clicked(pause.end, top, log)
}

spec fn is_in_a_shower(time: Moment, top: [Moment], log: [Outage], gap: Duration) -> Bool {
  any pause: Span { is_shower_pause(pause, time, top, log, gap) }
}

spec fn are_showers_of(showers: [Span], top: [Moment], log: [Outage], gap: Duration) -> Bool {
  every time: Moment { covers(showers, time) == is_in_a_shower(time, top, log, gap) }
}

// It may have been raining while the top gauge was out, so it's taken to have clicked throughout.
fn possible_showers(top: [Moment], outages: Outages, gap: Gap) -> Timeline {
  proved require top.is_sorted()
  claim are_showers_of(result.spans, top, outages.log, gap)

  runs = spans.runs_of(top, gap)
  proof parts_of_showers(runs.spans, outages.top.spans, top, outages.log, gap)
  parts = runs.spans + outages.top.spans
  showers = spans.join(parts, gap)
  proof join_into_showers(showers.spans, parts, top, outages.log, gap)
  showers
}

// Each ground gauge is judged by all of its own clicks, against the top gauge's showers.
spec fn are_ground_clogs_of(
  found: [Timeline],
  plot: Plot,
  records: Records,
  log: [Outage],
  gap: Duration,
  signature: Signature,
) -> Bool {
  found.size == plot.ground.size
    and records.ground.size == plot.ground.size
    and any showers: Timeline {
      are_showers_of(showers.spans, records.top, log, gap) and every number, blocked in found {
        any stride: Stride {
          is_nearest_stride(stride, plot.ground[number].mm_per_tip, plot.top.mm_per_tip)
            and clogs.are_clogs_of(
              blocked.spans,
              Series { times: records.ground[number], stride },
              showers.spans,
              signature,
            )
        }
      }
    }
}

fn find_ground_clogs(
  plot: Plot,
  records: Records,
  outages: Outages,
  gap: Gap,
  signature: Signature,
) -> List<Timeline> {
  proved require records.ground.size == plot.ground.size
  proved require records.top.is_sorted() and every times in records.ground { times.is_sorted() }
  claim are_ground_clogs_of(result, plot, records, outages.log, gap, signature)

  showers = possible_showers(records.top, outages, gap)
  List.filled_by(plot.ground.size, number => {
    stride = stride_for(plot.ground[number].mm_per_tip, plot.top.mm_per_tip)
    clogs.find(Series { times: records.ground[number], stride }, showers, signature)
  })
}

spec fn with_mark(click: MarkedClick, ground_clogs: [Timeline]) -> MarkedClick {
  if click.state is :sound
      and click.gauge is :ground(number)
      and ground_clogs.get(number) is some(blocked)
      and covers(blocked.spans, click.time) {
    MarkedClick { time: click.time, gauge: click.gauge, state: :clogged }
  } else {
    click
  }
}

fn mark_if_clogged(click: MarkedClick, ground_clogs: [Timeline]) -> MarkedClick {
  claim result == with_mark(click, ground_clogs)

  // A mark moves no click to another time or gauge.
  claim result.time == click.time and result.gauge == click.gauge
  claim result == click or (click.state is :sound and result.state is :clogged)

  // Every tick of a clog is marked, and no other click is.
  claim if click.state is :sound and click.gauge is :ground(number) {
    (result.state is :clogged)
      == any clog in ground_clogs[number].spans { clog.start <= click.time <= clog.end }
  }

  if click.state is :sound
      and click.gauge is :ground(number)
      and ground_clogs[number].is_near(spans.instant(click.time), 0s) {
    MarkedClick { ..click, state: :clogged }
  } else {
    click
  }
}

spec fn is_left_out_if_clogged(click: MarkedClick, storm: Measurement, blocked: Clogs) -> Bool {
  click.state is not :out_of_service and match click.gauge {
    :top => not covers(blocked.top.spans, click.time) or storm.throughfall is none
    :ground(number) => {
      if blocked.ground.get(number) is some(own) and covers(own.spans, click.time) {
        storm.readings.get(number)?.status is some(:clogged | :out_of_service)
      } else {
        true
      }
    }
  }
}

// Whether each gauge that the storm has a depth for was in service at this time.
spec fn are_gauges_in_service(storm: Measurement, time: Moment, log: [Outage]) -> Bool {
  is_top_used = storm.rain_mm is not none or storm.throughfall is not none
  not (is_top_used and was_out(log, :top, spans.instant(time), 0s))
    and every number, reading in storm.readings {
      not (reading.status is :working and was_out(log, :ground(number), spans.instant(time), 0s))
    }
}

spec fn shown_rain(storm: Measurement) -> Int { storm.rain_mm?.units else 0 }

proof fn rain_adds_up(measurements: [Measurement], found: [Storm], tip: Int) {
  require measurements.size == found.size

  spec are_all_shown = every i, storm in found {
    shown_rain(measurements[i]) == storms.rain_clicks(storm.clicks) * tip
  }

  claim if are_all_shown {
    measurements.sum(storm => shown_rain(storm))
      == found.sum(storm => storms.rain_clicks(storm.clicks)) * tip
  }
}

// Clicks during an outage are marked before anything else, so that nothing rests on them. Then
// clogs on the ground are found, since a storm's end can't be seen while a funnel ticks. The top
// gauge is judged in the storms that this gives, which are divided again if it was blocked.
pub fn analyze(
  plot: Plot,
  take clicks: List<Click>,
  gap: Gap,
  lead: Lead,
  signature: Signature,
  log: [Outage] = [],
) -> Survey {
  require lead <= gap

  claim result.plot == plot and result.gap == gap

  spec logged = (old clicks).map(click => with_outage_mark(click, log))

  // The ground's clogs are those that its remaining clicks show.
  claim any records: Records {
    are_records_of(records, plot, logged)
      and are_ground_clogs_of(result.clogs.ground, plot, records, log, gap, signature)
  }

  // The storms keep their rules, with the very clogs that are reported.
  claim storms.is_division_of(
    result.division,
    logged.map(click => with_mark(click, result.clogs.ground)),
    result.clogs.top.spans,
    log,
    gap,
    lead,
  )

  // Each measurement is that of its own storm, with those clogs too.
  claim result.measurements.size == result.division.storms.size
  claim every i, storm in result.division.storms {
    measure.is_measurement_of(result.measurements[i], storm, plot, result.clogs, log, gap)
  }

  // Whatever was clogged, the storms have all that the top gauge recorded in service. So their rain
  // adds up to that, unless an outage left some of it unknown.
  claim result.division.storms.sum(storm => storms.rain_clicks(storm.clicks))
    == storms.rain_clicks(logged)
  claim if result.measurements.all(storm => storm.top is not :out_of_service) {
    result.measurements.sum(storm => shown_rain(storm))
      == storms.rain_clicks(logged) * plot.top.mm_per_tip.units
  }

  // A test pour is never part of a storm.
  claim every storm in result.division.storms {
    every click in storm.clicks { not was_out(log, click.gauge, spans.instant(click.time), 0s) }
  }

  // No depth or share comes from a gauge that missed any of the storm or its lead.
  claim every storm in result.measurements {
    every time: Moment {
      if storm.span.start - time <= lead and time <= storm.span.end {
        are_gauges_in_service(storm, time, log)
      }
    }
  }

  // No tick of a reported clog, above or below, is ever part of a share.
  claim every i, storm in result.division.storms {
    every click in storm.clicks {
      is_left_out_if_clogged(click, result.measurements[i], result.clogs)
    }
  }

  outages = Outages(log, plot.ground.size)
  var marked = clicks.map(click => outages.mark(click))
  clicks = []  // Keeping them beside the marked ones would take a quarter more memory.
  records = records_of(plot, marked)
  repeats = count_repeats(records.top) + records.ground.sum(times => count_repeats(times))
  ground_clogs = find_ground_clogs(plot, records, outages, gap, signature)
  for edit click in marked { click = mark_if_clogged(click, ground_clogs) }

  // These are the marks that the claims speak of.
  prove marked == logged.map(click => with_mark(click, ground_clogs))

  var division = storms.divide(marked, gap, lead, outages)
  top_clogs = top_funnel.find_clogs(plot, division, ground_clogs, outages, gap, signature)
  if not top_clogs.spans.is_empty() {
    division.storms.clear()  // Two divisions at once would take a third more memory.
    division = storms.divide(marked, gap, lead, outages, top_clogs)
  }

  all_clogs = Clogs { top: top_clogs, ground: ground_clogs }
  measurements = division.storms.map(storm => measure.measure(storm, plot, all_clogs, outages, gap))
  prove storms.rain_clicks(marked) == storms.rain_clicks(logged)
  proof rain_adds_up(measurements, division.storms, plot.top.mm_per_tip.units)
  Survey { plot, gap, clogs: all_clogs, division, measurements, repeats }
}

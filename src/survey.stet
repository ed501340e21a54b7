// Runs the whole analysis of a plot's clicks.
import ./clicks { Click, MarkedClick }
import ./clogs { Clogs, Signature }
import ./ground_funnels { are_ground_clogs_of, mark_if_clogged, with_clog_mark }
import ./measure { Measurement, shown_rain }
import ./outages { Outage, Outages, was_out, with_outage_mark }
import ./plot { Plot }
import ./records { Records, are_records_of, records_of }
import ./spans { Timeline, covers }
import ./storms { Division, Gap, Lead, Storm }
import ./top_funnel

part proofs/survey

pub data Survey {
  plot: Plot,
  gap: Gap,
  clogs: Clogs,
  division: Division,
  measurements: List<Measurement>,  // one for each storm of the division
  repeats: Size,                    // clicks with the same gauge and time as an earlier one
}

// Clicks during an outage are marked before anything else, so that nothing rests on them. Then
// clogs on the ground are found, since a storm's end can't be seen while a funnel ticks. The top
// gauge is judged in the storms that this gives, which are divided again if it was blocked.
pub fn analyze(
  plot: Plot,
  take clicks: List<Click>,
  gap: Gap,
  lead: Lead,
  signature: Signature,
  log: [Outage],
) -> Survey {
  require lead <= gap

  claim result.plot == plot and result.gap == gap

  spec logged = (old clicks).map(click => with_outage_mark(click, log))

  // The ground's clogs are those that its remaining clicks show.
  claim any records: Records {
    are_records_of(records, plot, logged)
      and are_ground_clogs_of(result.clogs.ground, plot, records, log, gap, signature)
  }

  // The storms keep their rules, with the very clogs that are reported.
  claim storms.is_division_of(
    result.division,
    logged.map(click => with_clog_mark(click, result.clogs.ground)),
    result.clogs.top.spans,
    log,
    gap,
    lead,
  )

  // Each measurement is that of its own storm, with those clogs too.
  claim result.measurements.size == result.division.storms.size
  claim every i, storm in result.division.storms {
    measure.is_measurement_of(result.measurements[i], storm, plot, result.clogs, log, gap)
  }

  // Whatever was clogged, the storms have all that the top gauge recorded in service. So their rain
  // adds up to that, unless an outage left some of it unknown.
  claim result.division.storms.sum(storm => storms.rain_clicks(storm.clicks))
    == storms.rain_clicks(logged)
  claim if result.measurements.all(storm => storm.top is not :out_of_service) {
    result.measurements.sum(storm => shown_rain(storm))
      == storms.rain_clicks(logged) * plot.top.mm_per_tip.units
  }

  // A test pour is never part of a storm.
  claim every storm in result.division.storms {
    every click in storm.clicks { not was_out(log, click.gauge, spans.instant(click.time), 0s) }
  }

  // No depth or share comes from a gauge that missed any of the storm or its lead.
  claim every storm in result.measurements {
    every time: Moment {
      if storm.span.start - time <= lead and time <= storm.span.end {
        are_gauges_in_service(storm, time, log)
      }
    }
  }

  // No tick of a reported clog, above or below, is ever part of a share.
  claim every i, storm in result.division.storms {
    every click in storm.clicks {
      is_left_out_if_clogged(click, result.measurements[i], result.clogs)
    }
  }

  outages = Outages(log, plot.ground.size)
  var marked = clicks.map(click => outages.mark(click))
  clicks = []  // Keeping them beside the marked ones would take a quarter more memory.
  records = records_of(plot, marked)
  repeats = records.repeats()
  ground_clogs = ground_funnels.find_clogs(plot, records, outages, gap, signature)
  for edit click in marked { click = mark_if_clogged(click, ground_clogs) }

  // These are the marks that the claims speak of.
  prove marked == logged.map(click => with_clog_mark(click, ground_clogs))

  var division = storms.divide(marked, gap, lead, outages, Timeline.new())
  top_clogs = top_funnel.find_clogs(plot, division, ground_clogs, outages, gap, signature)
  if not top_clogs.spans.is_empty() {
    division.storms.clear()  // Two divisions at once would take a third more memory.
    division = storms.divide(marked, gap, lead, outages, top_clogs)
  }

  all_clogs = Clogs { top: top_clogs, ground: ground_clogs }
  measurements = division.storms.map(storm => measure.measure(storm, plot, all_clogs, outages, gap))
  prove storms.rain_clicks(marked) == storms.rain_clicks(logged)
  proof rain_adds_up(measurements, division.storms, plot.top.mm_per_tip.units)
  Survey { plot, gap, clogs: all_clogs, division, measurements, repeats }
}

spec fn is_left_out_if_clogged(click: MarkedClick, storm: Measurement, blocked: Clogs) -> Bool {
  click.state is not :out_of_service and match click.gauge {
    :top => not covers(blocked.top.spans, click.time) or storm.throughfall is none
    :ground(number) => {
      if blocked.ground.get(number) is some(own) and covers(own.spans, click.time) {
        storm.readings.get(number)?.status is some(:clogged | :out_of_service)
      } else {
        true
      }
    }
  }
}

// Whether each gauge that the storm has a depth for was in service at this time.
spec fn are_gauges_in_service(storm: Measurement, time: Moment, log: [Outage]) -> Bool {
  is_top_used = storm.rain_mm is not none or storm.throughfall is not none
  not (is_top_used and was_out(log, :top, spans.instant(time), 0s))
    and every number, reading in storm.readings {
      not (reading.status is :working and was_out(log, :ground(number), spans.instant(time), 0s))
    }
}

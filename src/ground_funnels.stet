// Finds when the ground's funnels were blocked, by what the top gauge shows of the rain.
import ./clicks { MarkedClick }
import ./clogs { Series, Signature, Stride, is_nearest_stride, stride_for }
import ./outages { Outage, Outages, are_outages_of, was_out }
import ./plot { Plot }
import ./records { Records }
import ./spans { Span, Timeline, covers }
import ./storms { Gap }

part proofs/ground_funnels

spec fn may_have_clicked(time: Moment, top: [Moment], log: [Outage]) -> Bool {
  top.has(time) or was_out(log, :top, spans.instant(time), 0s)
}

// Whether the pause holds the time, is at most the gap, and may have had a click at each end.
spec fn is_shower_pause(
  pause: Span,
  time: Moment,
  top: [Moment],
  log: [Outage],
  gap: Duration,
) -> Bool {
  pause.start <= time <= pause.end
    and pause.end - pause.start <= gap
    and may_have_clicked(pause.start, top, log)
    and may_have_clicked(pause.end, top, log)
}

spec fn is_in_a_shower(time: Moment, top: [Moment], log: [Outage], gap: Duration) -> Bool {
  any pause: Span { is_shower_pause(pause, time, top, log, gap) }
}

spec fn are_showers_of(showers: [Span], top: [Moment], log: [Outage], gap: Duration) -> Bool {
  every time: Moment { covers(showers, time) == is_in_a_shower(time, top, log, gap) }
}

// It may have been raining while the top gauge was out, so it's taken to have clicked throughout.
fn possible_showers(top: [Moment], outages: Outages, gap: Gap) -> Timeline {
  proved require top.is_sorted()
  claim are_showers_of(result.spans, top, outages.log, gap)

  runs = spans.runs_of(top, gap)
  proof parts_of_showers(runs.spans, outages.top.spans, top, outages.log, gap)
  parts = runs.spans + outages.top.spans
  showers = spans.join(parts, gap)
  proof join_into_showers(showers.spans, parts, top, outages.log, gap)
  showers
}

// Each ground gauge is judged by all of its own clicks, against the top gauge's showers.
pub spec fn are_ground_clogs_of(
  found: [Timeline],
  plot: Plot,
  records: Records,
  log: [Outage],
  gap: Duration,
  signature: Signature,
) -> Bool {
  found.size == plot.ground.size
    and records.ground.size == plot.ground.size
    and any showers: Timeline {
      are_showers_of(showers.spans, records.top, log, gap) and every number, blocked in found {
        any stride: Stride {
          is_nearest_stride(stride, plot.ground[number].mm_per_tip, plot.top.mm_per_tip)
            and clogs.are_clogs_of(
              blocked.spans,
              Series { times: records.ground[number], stride },
              showers.spans,
              signature,
            )
        }
      }
    }
}

pub fn find_clogs(
  plot: Plot,
  records: Records,
  outages: Outages,
  gap: Gap,
  signature: Signature,
) -> List<Timeline> {
  proved require records.ground.size == plot.ground.size
  proved require records.top.is_sorted() and every times in records.ground { times.is_sorted() }
  claim are_ground_clogs_of(result, plot, records, outages.log, gap, signature)

  showers = possible_showers(records.top, outages, gap)
  List.filled_by(plot.ground.size, number => {
    stride = stride_for(plot.ground[number].mm_per_tip, plot.top.mm_per_tip)
    clogs.find(Series { times: records.ground[number], stride }, showers, signature)
  })
}

pub spec fn with_clog_mark(click: MarkedClick, ground_clogs: [Timeline]) -> MarkedClick {
  if click.state is :sound
      and click.gauge is :ground(number)
      and ground_clogs.get(number) is some(blocked)
      and covers(blocked.spans, click.time) {
    MarkedClick { time: click.time, gauge: click.gauge, state: :clogged }
  } else {
    click
  }
}

pub fn mark_if_clogged(click: MarkedClick, ground_clogs: [Timeline]) -> MarkedClick {
  claim result == with_clog_mark(click, ground_clogs)

  // A mark moves no click to another time or gauge.
  claim result.time == click.time and result.gauge == click.gauge
  claim result == click or (click.state is :sound and result.state is :clogged)

  // Every tick of a clog is marked, and no other click is.
  claim if click.state is :sound and click.gauge is :ground(number) {
    (result.state is :clogged)
      == any clog in ground_clogs[number].spans { clog.start <= click.time <= clog.end }
  }

  if click.state is :sound
      and click.gauge is :ground(number)
      and ground_clogs[number].is_near(spans.instant(click.time), 0s) {
    MarkedClick { ..click, state: :clogged }
  } else {
    click
  }
}

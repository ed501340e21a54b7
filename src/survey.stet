// Runs the whole analysis of a plot's clicks.
import ./clogs { Series, Signature }
import ./measure { Measurement }
import ./plot { Plot }
import ./spans { Timeline }
import ./storms { Click, Division, Gap }

pub data Survey {
  plot: Plot,
  gap: Gap,
  clogs: List<Timeline>,  // one for each ground gauge
  division: Division,
  measurements: List<Measurement>,  // one for each storm of the division
}

// The times of each gauge's clicks, in order.
data Records { top: List<Moment>, ground: List<List<Moment>> }

fn records_of(plot: Plot, clicks: [Click]) -> Records {
  var top = List<Moment>(), ground = List.filled(plot.ground.size, List<Moment>())
  for click in clicks {
    match click.source {
      :top => top.push(click.time)
      :ground(number) | :clogged(number) => ground[number].push(click.time)
    }
  }

  top.sort()
  for edit times in ground { times.sort() }
  Records { top, ground }
}

// The top gauge misses up to a bucket of drizzle, which a smaller bucket shows as many even clicks.
// So those are taken as many at a time as come nearest to filling the top gauge's.
fn find_clogs(plot: Plot, records: Records, gap: Gap, signature: Signature) -> List<Timeline> {
  showers = spans.runs_of(records.top, gap)
  List.filled_by(plot.ground.size, number => {
    top_tip = plot.top.mm_per_tip.units
    own_tip = plot.ground[number].mm_per_tip.units
    stride = max((top_tip + own_tip / 2) / own_tip, 1)
    clogs.find(Series { times: records.ground[number], stride }, showers, signature)
  })
}

fn mark_if_clogged(click: Click, ground_clogs: [Timeline]) -> Click {
  if click.source is :ground(number)
      and ground_clogs[number].is_near(spans.instant(click.time), 0s) {
    Click { ..click, source: :clogged(number) }
  } else {
    click
  }
}

// Clogs are found first, since a storm's end can't be seen while a funnel ticks.
pub fn analyze(plot: Plot, clicks: [Click], gap: Gap, signature: Signature) -> Survey {
  ground_clogs = find_clogs(plot, records_of(plot, clicks), gap, signature)
  division = storms.divide(clicks.map(click => mark_if_clogged(click, ground_clogs)), gap)
  measurements = division.storms.map(storm => measure.measure(storm, plot, ground_clogs, gap))
  Survey { plot, gap, clogs: ground_clogs, division, measurements }
}

// Sorts the clicks by gauge.
import ./clicks { MarkedClick }
import ./plot { GaugeId, Plot }

// The times of each gauge's clicks while it was in service, in order.
pub data Records { top: List<Moment>, ground: List<List<Moment>> }

spec fn times_of(gauge: GaugeId, clicks: [MarkedClick]) -> [Moment] {
  clicks
    .filter(click => click.gauge == gauge and click.state is not :out_of_service)
    .map(click => click.time)
}

spec fn are_times_of(times: [Moment], gauge: GaugeId, clicks: [MarkedClick]) -> Bool {
  times.is_sorted() and is_permutation(times, times_of(gauge, clicks))
}

pub spec fn are_records_of(records: Records, plot: Plot, clicks: [MarkedClick]) -> Bool {
  are_times_of(records.top, :top, clicks)
    and records.ground.size == plot.ground.size
    and every number, times in records.ground { are_times_of(times, :ground(number), clicks) }
}

pub fn records_of(plot: Plot, clicks: [MarkedClick]) -> Records {
  claim are_records_of(result, plot, clicks)

  var top = List<Moment>(), ground = List.filled(plot.ground.size, List<Moment>())
  for at, click in clicks {
    invariant top == times_of(:top, clicks[..at])
    invariant every number, times in ground { times == times_of(:ground(number), clicks[..at]) }

    if click.state is :out_of_service { continue }
    match click.gauge {
      :top => top.push(click.time)
      :ground(number) => ground[number].push(click.time)
    }
  }

  top.sort()
  for edit times in ground { times.sort() }

  Records { top, ground }
}

fn repeats_in(times: [Moment]) -> Size { times.size - times.chunks_by(time => time).size }

// Counts the clicks that have the same gauge and time as an earlier one.
pub fn Records.repeats(self) -> Size { repeats_in(@top) + @ground.sum(times => repeats_in(times)) }

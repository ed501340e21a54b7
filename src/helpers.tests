// Tests give their times as minutes since the start of 1970.
import random
import ./clicks { Click }
import ./outages { Outage }
import ./plot { Gauge, GaugeId, Plot, TipSize }
import ./spans { Span }

pub fn minute(n: Int) -> Moment { Moment.epoch() + n * 1m }

pub fn between(first: Int, last: Int) -> Span { Span { start: minute(first), end: minute(last) } }

pub fn outage(gauge: GaugeId?, first: Int, last: Int) -> Outage {
  Outage { gauge, span: between(first, last) }
}

// The top gauge tips at 0.2 mm.
pub fn plot_with(ground: [TipSize]) -> Plot {
  Plot {
    top: Gauge { name: "top", mm_per_tip: 0.2 },
    ground: List.filled_by(ground.size, i => Gauge { name: "g{i}", mm_per_tip: ground[i] }),
  }
}

pub fn clicks_at(gauge: GaugeId, minutes: [Int]) -> List<Click> {
  minutes.map(at => Click { time: minute(at), gauge })
}

// Lists the minutes from `first` to `last`, `step` apart.
pub fn ticking(first: Int, last: Int, step: Int) -> List<Int> {
  List.filled_by((last - first) / step + 1, i => first + i * step)
}

// Draws the minutes of three ground gauges, and then of the top one. They come in long runs whose
// pauses wobble, so that clogs at the top are common, and so is ticking that's only just even
// enough.
pub fn draw_ticking(edit rng: random.Rng) -> List<List<Int>> {
  var minutes = List.filled(4, List<Int>())
  for _ in 0..2 + rng.below(7) {
    gauge = min(rng.below(5), 3)
    (pause, wobble) = (rng.below(25), rng.below(7))
    var at = rng.below(500)
    for _ in 0..1 + rng.below(if rng.below(2) == 0 { 3 } else { 28 }) {
      minutes[gauge].push(at)
      at += pause + rng.below(wobble + 1)
    }
  }

  minutes
}

// The last list of minutes is the top gauge's.
pub fn plot_clicks(minutes: [List<Int>]) -> List<Click> {
  var clicks = clicks_at(:top, minutes[minutes.size - 1])
  for number in 0..minutes.size - 1 { clicks.append(clicks_at(:ground(number), minutes[number])) }

  clicks
}

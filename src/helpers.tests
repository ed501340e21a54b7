// Tests give their times as minutes since the start of 1970.
import ./plot { Gauge, Plot, TipSize }
import ./storms { Click, Source }

pub fn minute(n: Int) -> Moment { Moment.epoch() + n * 1m }

// The top gauge tips at 0.2 mm.
pub fn plot_with(ground: [TipSize]) -> Plot {
  Plot {
    top: Gauge { name: "top", mm_per_tip: 0.2 },
    ground: List.filled_by(ground.size, i => Gauge { name: "g{i}", mm_per_tip: ground[i] }),
  }
}

pub fn clicks_at(source: Source, minutes: [Int]) -> List<Click> {
  minutes.map(at => Click { time: minute(at), source })
}

// Lists the minutes from `first` to `last`, `step` apart.
pub fn ticking(first: Int, last: Int, step: Int) -> List<Int> {
  List.filled_by((last - first) / step + 1, i => first + i * step)
}

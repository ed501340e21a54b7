// A click as it was read, and as the analysis marks it.
import ./plot { GaugeId }

pub data Click { time: Moment, gauge: GaugeId }

// What state a gauge was in when it clicked.
pub type State = sound | clogged | out_of_service

// A blocked top funnel's ticks are still rain, so only clicks on the ground are marked as clogged.
pub data MarkedClick { time: Moment, gauge: GaugeId, state: State }
  where gauge is not :top or state is not :clogged

pub spec fn occurrences<T: Exact + Equal>(click: T, clicks: [T]) -> Int {
  clicks.count(each => each == click)
}

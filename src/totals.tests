import ./helpers { between }
import ./measure { Catch, Status, Throughfall }

// A storm's own share is left at zero, since the totals mustn't be made from it.
fn storm(rain_mm: Catch?, ground_mm: Catch?, top: Status = :working) -> Measurement {
  Measurement {
    span: between(0, 0),
    showers: 1,
    rain_mm,
    top,
    readings: [],
    throughfall: ground_mm.map(mm => Throughfall {
      gauges: 1,
      mm,
      share: 0,
      delay: 0s,
      dripping: 0s,
    }),
  }
}

test "a heavy storm outweighs a light one" {
  expect add_up([storm(1, 0.2), storm(19, 17.1)])
    == Totals { storms: 2, rain_mm: 20, ground_mm: 17.3, share: 86.5 }
}

test "a storm with no share adds neither its rain nor a zero" {
  unknown = each(storm(5, none), storm(5, none, :clogged), storm(none, none, :out_of_service))
  expect add_up([unknown, storm(1, 0.7), unknown])
    == Totals { storms: 1, rain_mm: 1, ground_mm: 0.7, share: 70 }
  expect add_up([unknown]) is none
}

expect add_up([]) is none

test "half a tenth of a percent is rounded up" {
  expect add_up([storm(1.6, 0.5)])?.share == 31.3
  expect add_up([storm(1.6, 0.499999)])?.share == 31.2
}

test "a billion clicks of the largest bucket have a share, above or below" {
  expect add_up(List.filled(1000, storm(100_000_000, 100_000_000)))?.share == 100
  expect add_up([storm(100_000_000_000, 0.001)])?.share == 0
  expect add_up([storm(0.001, 100_000_000_000)])?.share == 10_000_000_000_000_000
}

test "a storm that's left out has known rain even if a clog at the top left it none" {
  expect omitted_storms([
    storm(1, 0.7),
    storm(0, none, :clogged),
    storm(none, none, :out_of_service),
  ]) == OmittedStorms { known: 1, rain_mm: 0, unknown: 1 }
}

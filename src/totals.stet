// Adds up a record's storms, to find how much of its rain reached the ground.
import ./measure { Measurement, Percent }
import ./plot { Millimeters }

pub data Totals {
  storms: Size,  // how many were added up
  rain_mm: Millimeters,
  ground_mm: Millimeters,
  share: Percent,  // the ground over the rain, so each storm weighs by its rain
}

// Only the storms that have a share are added up. The rain of any other is unknown or unsure, or
// has no ground depth to go with it, and would count as if the forest floor had stayed dry.
// Returns none if no storm has a share.
pub fn add_up(measurements: [Measurement]) -> Totals? {
  var storms = 0, rain_mm: Millimeters = 0, ground_mm: Millimeters = 0
  for storm in measurements {
    ground = storm.throughfall else continue
    storms += 1
    rain_mm += storm.rain_mm else panic("a storm with a share has rain")
    ground_mm += ground.mm
  }

  if storms == 0 { return none }

  tenths_of_percent = ground_mm.units.mul_div(1000, rain_mm.units, :half_up)
    else panic("each storm has at least 0.001 mm of rain")
  Totals { storms, rain_mm, ground_mm, share: Percent.units(tenths_of_percent) }
}

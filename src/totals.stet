// Adds up a record's storms, to find how much of its rain reached the ground.
import ./measure { Measurement, Percent, shown_rain }
import ./plot { Millimeters }

pub data Totals {
  storms: Size,  // how many were added up
  rain_mm: Millimeters,
  ground_mm: Millimeters,
  share: Percent,  // the ground over the rain, so each storm weighs by its rain
}

spec fn with_shares(measurements: [Measurement]) -> [Measurement] {
  measurements.filter(storm => storm.throughfall is not none)
}

spec fn ground_of(storm: Measurement) -> Int { storm.throughfall?.mm.units else 0 }

// Both sums are over the same storms, and the share is rounded once, with halves going up.
spec fn are_totals_of(found: Totals, added: [Measurement]) -> Bool {
  rain = added.sum(storm => shown_rain(storm))
  ground = added.sum(storm => ground_of(storm))
  found.storms == added.size
    and found.rain_mm.units == rain
    and found.ground_mm.units == ground
    and -rain < 2 * (found.share.units * rain - 1000 * ground) <= rain
}

// Only the storms that have a share are added up. The rain of any other is unknown or unsure, or
// has no ground depth to go with it, and would count as if the forest floor had stayed dry.
// Returns none if no storm has a share.
pub fn add_up(measurements: [Measurement]) -> Totals? {
  spec added = with_shares(measurements)
  claim (result is none) == added.is_empty()
  claim if result is some(found) { are_totals_of(found, added) }

  var storms = 0, rain_mm: Millimeters = 0, ground_mm: Millimeters = 0
  for at, storm in measurements {
    invariant rain_mm.units == with_shares(measurements[..at]).sum(done => shown_rain(done))
    invariant ground_mm.units == with_shares(measurements[..at]).sum(done => ground_of(done))

    ground = storm.throughfall else continue
    storms += 1
    rain_mm += storm.rain_mm else panic("a storm with a share has rain")
    ground_mm += ground.mm
  }

  if storms == 0 { return none }

  tenths_of_percent = ground_mm.units.mul_div(1000, rain_mm.units, :half_up)
    else panic("each storm has at least 0.001 mm of rain")
  Totals { storms, rain_mm, ground_mm, share: Percent.units(tenths_of_percent) }
}

// The storms that aren't in the totals, by whether their rain is known.
pub data OmittedStorms { known: Size = 0, rain_mm: Millimeters = 0, unknown: Size = 0 }

// Returns none if every storm is in the totals.
pub fn omitted_storms(measurements: [Measurement]) -> OmittedStorms? {
  spec added = with_shares(measurements)
  claim (result is none) == (added.size == measurements.size)

  // Each storm is added up or counted here, and so is all the rain that's known.
  claim if result is some(found) {
    added.size + found.known + found.unknown == measurements.size
      and added.sum(storm => shown_rain(storm)) + found.rain_mm.units
        == measurements.sum(storm => shown_rain(storm))
      and found.unknown
        == measurements.count(storm => storm.throughfall is none and storm.rain_mm is none)
  }

  var found = OmittedStorms {}
  for storm in measurements {
    if storm.throughfall is not none { continue }
    if storm.rain_mm is some(rain_mm) {
      found.known += 1
      found.rain_mm += rain_mm
    } else {
      found.unknown += 1
    }
  }

  if found.known + found.unknown == 0 { none } else { found }
}

// The limit is in tenths of a percent.
spec fn are_shares_at_least(added: [Measurement], limit: Int) -> Bool {
  every storm in added { 1000 * ground_of(storm) >= limit * shown_rain(storm) }
}

spec fn are_shares_at_most(added: [Measurement], limit: Int) -> Bool {
  every storm in added { 1000 * ground_of(storm) <= limit * shown_rain(storm) }
}

// However many storms went unmeasured, the share lies within the range of the measured ones.
pub proof fn share_is_in_range(measurements: [Measurement], limit: Int) {
  spec added = with_shares(measurements)
  claim if add_up(measurements) is some(found) and are_shares_at_least(added, limit) {
    found.share.units >= limit
  }

  claim if add_up(measurements) is some(found) and are_shares_at_most(added, limit) {
    found.share.units <= limit
  }

  sums_keep_limit(added, limit)
}

proof fn sums_keep_limit(added: [Measurement], limit: Int) {
  spec rain = added.sum(storm => shown_rain(storm))
  spec ground = added.sum(storm => ground_of(storm))
  claim if are_shares_at_least(added, limit) { 1000 * ground >= limit * rain }
  claim if are_shares_at_most(added, limit) { 1000 * ground <= limit * rain }
}

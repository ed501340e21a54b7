// Finds the ground gauges whose clocks may be wrong. Their drips miss the rain, and so are stray.
import ./clicks { MarkedClick }
import ./measure { Measurement }

// What became of the clicks of one ground gauge, outside its outages.
pub data Suspect { gauge: Size, no_rain: Size, clicks: Size }

spec fn no_rain_of(gauge: Int, strays: [MarkedClick]) -> Int {
  strays.count(
    stray => stray.gauge is :ground(number) and number == gauge and stray.state is :sound
  )
}

spec fn clog_ticks_of(gauge: Int, strays: [MarkedClick]) -> Int {
  strays.count(
    stray => stray.gauge is :ground(number) and number == gauge and stray.state is :clogged
  )
}

spec fn clicks_in_service(gauge: Int, measurements: [Measurement], strays: [MarkedClick]) -> Int {
  measurements.sum(storm => storm.readings.get(gauge)?.clicks else 0)
    + no_rain_of(gauge, strays)
    + clog_ticks_of(gauge, strays)
}

// Returns the gauges that lost many clicks for want of rain, in the order of the list of gauges.
pub fn suspects(gauges: Size, measurements: [Measurement], strays: [MarkedClick]) -> List<Suspect> {
  claim every gauge in 0..gauges {
    result.any(suspect => suspect.gauge == gauge)
      == (no_rain_of(gauge, strays) >= 10
        and 100 * no_rain_of(gauge, strays) > 5 * clicks_in_service(gauge, measurements, strays))
  }

  claim every suspect in result {
    suspect.gauge < gauges
      and suspect.no_rain == no_rain_of(suspect.gauge, strays)
      and suspect.clicks == clicks_in_service(suspect.gauge, measurements, strays)
  }

  var no_rain = List.filled(gauges, 0), clog_ticks = List.filled(gauges, 0)
  for at, stray in strays {
    invariant every gauge, count in no_rain { count == no_rain_of(gauge, strays[..at]) }
    invariant every gauge, count in clog_ticks { count == clog_ticks_of(gauge, strays[..at]) }

    :ground(number) = stray.gauge else continue
    match stray.state {
      :sound => no_rain[number] += 1
      :clogged => clog_ticks[number] += 1
      :out_of_service => {}
    }
  }

  // A little dew or fog is usual, and so are a few strays in a long record.
  var found = List<Suspect>()
  for gauge in 0..gauges {
    if no_rain[gauge] < 10 { continue }
    in_storms = measurements.sum(storm => storm.readings[gauge].clicks)
    clicks = in_storms + no_rain[gauge] + clog_ticks[gauge]
    if no_rain[gauge] * 20 > clicks {
      found.push(Suspect { gauge, no_rain: no_rain[gauge], clicks })
    }
  }

  found
}

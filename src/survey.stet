// Runs the whole analysis of a plot's clicks.
import ./measure { Measurement }
import ./plot { Plot }
import ./storms { Click, Division, Gap }

pub data Survey {
  plot: Plot,
  gap: Gap,
  division: Division,
  measurements: List<Measurement>,  // one for each storm of the division
}

pub fn analyze(plot: Plot, clicks: [Click], gap: Gap) -> Survey {
  division = storms.divide(clicks, gap)
  measurements = division.storms.map(storm => measure.measure(storm, plot, gap))
  Survey { plot, gap, division, measurements }
}

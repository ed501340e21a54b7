// The gauges of one forest plot.

pub type Millimeters = Decimal(6)

// The depth of rain that fills a bucket. The range is far wider than any real gauge needs, and
// keeps totals and shares from overflowing.
pub type TipSize = Millimeters where 0.001 <= it <= 100

pub data Gauge { name: Text, mm_per_tip: TipSize }

pub data Plot { top: Gauge, ground: List<Gauge> }

// Which of a plot's gauges is meant. Those below the canopy are numbered from 0.
pub type GaugeId = top | ground(Size)

pub fn Plot.gauge(self, id: GaugeId) -> read Gauge {
  match id {
    :top => @top
    :ground(number) => @ground[number]
  }
}

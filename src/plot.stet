// The gauges of one forest plot.
import ./storms { Source }

pub type Millimeters = Decimal(6)

// The depth of rain that fills a bucket. The range is far wider than any real gauge needs, and
// keeps totals and shares from overflowing.
pub type TipSize = Millimeters where 0.001 <= it <= 100

pub data Gauge { name: Text, mm_per_tip: TipSize }

pub data Plot { top: Gauge, ground: List<Gauge> }

pub fn Plot.gauge(self, source: Source) -> read Gauge {
  match source {
    :top | :top_out => @top
    :ground(number) | :clogged(number) | :ground_out(number) => @ground[number]
  }
}

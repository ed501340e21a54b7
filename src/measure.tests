import ./helpers { clicks_at, plot_with }
import ./plot { TipSize }

// Measures a single storm. The last of the three ground gauges has a bucket of 0.1 mm.
fn measured(rain: [Int], first: [Int], second: [Int] = [], third: [Int] = []) -> Measurement {
  clicks = clicks_at(:top, rain)
    + clicks_at(:ground(0), first)
    + clicks_at(:ground(1), second)
    + clicks_at(:ground(2), third)
  outages = Outages([], 3)
  marked = clicks.map(click => outages.mark(click))
  [storm] = storms.divide(marked, 1h, 10m, outages, Timeline.new()).storms
    else panic("the clicks make one storm")
  no_clogs = Clogs { top: Timeline.new(), ground: List.filled(3, Timeline.new()) }
  measure(storm, plot_with([0.2, 0.2, 0.1]), no_clogs, outages, 1h)
}

test "each gauge is measured by its own bucket, and each has the same weight" {
  storm = measured([0, 2, 4, 6, 8], [3, 9, 30], [5, 7, 12, 48], [20, 21])
  expect storm.rain_mm == 1
  expect storm.readings.map(reading => reading.mm) == [0.6, 0.8, 0.2]
  expect storm.throughfall
    == Throughfall { gauges: 3, mm: 0.533333, share: 53.3, delay: 5m, dripping: 40m }
}

test "a silent gauge is left out, and isn't a zero" {
  storm = measured([0, 2, 4, 6, 8], [3, 9, 30], [6, 7, 12, 48])
  expect storm.readings.map(reading => reading.status) == [:working, :working, :silent]
  expect storm.throughfall
    == Throughfall { gauges: 2, mm: 0.7, share: 70, delay: 4.5m, dripping: 40m }
}

test "with every gauge silent, the share is unknown" {
  expect measured([0, 1], []).throughfall is none
}

test "a gauge that catches more than the top one counts in full" {
  expect measured([0, 10], [1, 2, 3, 4, 5, 6, 7]).throughfall
    == Throughfall { gauges: 1, mm: 1.4, share: 350, delay: 1m, dripping: 0s }
}

test "the delay is negative if the ground buckets filled first" {
  expect measured([10], [8]).throughfall
    == Throughfall { gauges: 1, mm: 0.2, share: 100, delay: -2m, dripping: 0s }
}

test "showers that are joined by their dripping are measured together" {
  storm = measured([0, 60, 121, 300], [90, 180, 240, 310])
  expect (storm.showers, storm.rain_mm, storm.throughfall?.share) == (3, 0.8, 100)
}

// The share of ground gauges that each caught the same depth.
fn share_of(gauges: Size, mm: Catch, rain_mm: Millimeters) -> Percent? {
  span = spans.instant(Moment.epoch())
  readings = List.filled(gauges, Reading { status: :working, clicks: 1, mm, span })
  throughfall_of(readings, span, rain_mm)?.share
}

test "ten million clicks of the largest bucket over ten thousand gauges have a share" {
  expect share_of(10_000, 100, 1_000_000_000) == 0
}

type GaugeCount = Int where 1 <= it <= 20_000
type TopClicks = Int where 1 <= it <= 1_000_000_000
type GroundClicks = Int where 1 <= it <= 50_000

test "the share is right for any buckets, and up to a billion clicks above and below" (
  gauges: GaugeCount,
  top_clicks: TopClicks,
  ground_clicks: GroundClicks,
) {
  sizes: List<TipSize> = [0.001, 0.254, 100]
  (mm, rain_mm) = (sizes[each(0..3)] * ground_clicks, sizes[each(0..3)] * top_clicks)
  share = share_of(gauges, mm, rain_mm) else panic("the gauges are working")
  expect (share.units * rain_mm.units - 1000 * mm.units).abs() * 2 <= rain_mm.units
}

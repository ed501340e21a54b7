import random
import ./clogs { Spread }
import ./helpers { clicks_at, plot_clicks, draw_ticking, minute, outage, plot_with, ticking }
import ./measure { Status }
import ./plot { GaugeId, TipSize }
import ./spans { Span }

// Surveys two ground gauges whose buckets match the top one's, with a gap of an hour.
fn surveyed(rain: [Int], first: [Int], second: [Int], log: [Outage] = []) -> Survey {
  clicks = clicks_at(:top, rain) + clicks_at(:ground(0), first) + clicks_at(:ground(1), second)
  analyze(plot_with([0.2, 0.2]), clicks, 1h, 10m, Signature {}, log)
}

fn Survey.statuses(self, gauge: Size) -> List<Status> {
  @measurements.map(storm => storm.readings[gauge].status)
}

test "a funnel that has been cleared counts again" {
  survey = surveyed([0, 5, 900, 905], [8, 908], ticking(6, 200, 10) + [903, 909])
  expect survey.statuses(1) == [:clogged, :working]
  expect survey.measurements.map(storm => storm.throughfall?.share) == [50, 75]
}

test "a clog spoils the storms within the gap of it, and no others" {
  expect surveyed([0, 240], [], ticking(60, 180, 10)).statuses(1) == [:clogged, :clogged]
  expect surveyed([-1, 241], [], ticking(60, 180, 10)).statuses(1) == [:silent, :silent]
}

test "with every funnel blocked, the share is unknown" {
  survey = surveyed([0, 1, 2], ticking(1, 200, 10), ticking(2, 300, 15))
  expect survey.measurements.map(storm => storm.throughfall) == [none]
}

test "drizzle in a small bucket isn't a clog, though it's even between the top gauge's clicks" {
  clicks = clicks_at(:top, ticking(0, 1000, 100)) + clicks_at(:ground(0), ticking(5, 1100, 10))
  survey = analyze(plot_with([0.02]), clicks, 2h, 10m, Signature {}, log: [])
  expect survey.statuses(0) == [:working]
}

test "a drip point that catches ten times the drizzle isn't a clog" {
  clicks = clicks_at(:top, ticking(0, 1000, 100)) + clicks_at(:ground(0), ticking(5, 1030, 10))
  survey = analyze(plot_with([0.2]), clicks, 2h, 10m, Signature {}, log: [])
  expect survey.statuses(0) == [:working]
}

fn Survey.top_was_clogged(self) -> List<Bool> { @measurements.map(storm => storm.top is :clogged) }

test "the top funnel is blocked if it ticks on after the ground has gone quiet" {
  survey = surveyed(ticking(0, 200, 10) + [900], [2, 4, 7, 15], [3, 9, 905])
  expect survey.top_was_clogged() == [true, false]
  expect survey.measurements.map(storm => storm.throughfall?.share) == [none, 100]
}

test "drizzle that the leaves hold, or let through slowly, isn't a clog at the top" {
  expect surveyed(ticking(0, 200, 10), [], []).top_was_clogged() == [false]
  expect surveyed(ticking(0, 200, 10), [150, 190], []).top_was_clogged() == [false]
  expect surveyed(ticking(0, 200, 10), [30, 85, 140, 195], []).top_was_clogged() == [false]
}

// Returns each storm's first minute, last minute and number of top clicks.
fn Survey.outline(self) -> List<(Int, Int, Int)> {
  @division.storms.map(
    storm => (
      storm.span.start.seconds() / 60,
      storm.span.end.seconds() / 60,
      storm.clicks.count(click => click.gauge is :top),
    )
  )
}

test "a blocked top funnel doesn't join two storms, and none of its rain is lost" {
  drips = [1, 2, 3, 5, 9, 15, 30, 800, 801, 803, 807, 820]
  clicks = clicks_at(:top, ticking(0, 900, 10)) + clicks_at(:ground(0), drips)
  survey = analyze(plot_with([0.2]), clicks, 2h, 10m, Signature {}, log: [])
  expect survey.outline() == [(0, 30, 79), (800, 820, 12)]
  expect survey.top_was_clogged() == [true, true]
  expect survey.division.strays == []
}

test "a storm just after the top funnel was cleared is its own, and a later one has a share" {
  survey = surveyed(ticking(0, 200, 10) + [230, 231, 600], [2, 4, 233, 602], [])
  expect survey.outline() == [(0, 4, 21), (230, 233, 2), (600, 602, 1)]
  expect survey.top_was_clogged() == [true, true, false]
}

test "a top funnel that ticks evenly from its very first click still starts a storm" {
  survey = surveyed(ticking(0, 200, 10), [-1], [])
  expect survey.outline() == [(0, 0, 21)]
  expect survey.top_was_clogged() == [true]
}

test "a storm may fall between two ticks of the top funnel" {
  survey = surveyed(ticking(0, 240, 40) + [320, 425, 480], [0, 280], [370, 432])
  expect survey.outline() == [(0, 0, 7), (280, 280, 1), (370, 370, 0), (432, 432, 2)]
  expect survey.top_was_clogged() == [true, true, true, true]
}

test "a recognized clog on the ground doesn't hide one at the top" {
  survey = surveyed(ticking(0, 400, 10), [2, 4, 7, 15, 300, 303], ticking(5, 600, 12))
  expect survey.outline() == [(0, 15, 29), (300, 303, 12)]
  expect survey.top_was_clogged() == [true, true]
}

test "steady rain isn't a clog at the top just because the ground's funnels are blocked" {
  survey = surveyed(ticking(0, 400, 10), [], [1, 2, 3] + ticking(20, 600, 12))
  expect survey.top_was_clogged() == [false]
}

test "a large bucket that's silent or clogged doesn't hide a clog at the top" {
  faulty = clicks_at(:ground(1), if each(false, true) { ticking(5, 900, 60) } else { [] })
  clicks = clicks_at(:top, ticking(0, 400, 20)) + clicks_at(:ground(0), [1, 2, 9, 30, 300, 320])
  survey = analyze(plot_with([0.2, 1]), clicks + faulty, 2h, 10m, Signature {}, log: [])
  expect survey.outline() == [(0, 30, 15), (300, 320, 6)]
  expect survey.top_was_clogged() == [true, true]
}

const bucket_sizes: List<TipSize> = [0.1, 0.2, 0.254, 1, 100]

fn draw_bucket(edit rng: random.Rng) -> TipSize { bucket_sizes[rng.below(bucket_sizes.size)] }

test "a gauge that's silent or clogged throughout might as well not be there" (seed: Int) {
  var rng = random.new(seed)
  clicks = plot_clicks(draw_ticking(edit rng))
  tips: List<TipSize> = [0.2, 0.1, 0.254]
  without = analyze(plot_with(tips), clicks, 1h, 10m, Signature {}, log: [])

  ticks = if rng.below(2) == 0 { ticking(-100, 2000, 5 + rng.below(50)) } else { [] }
  plot = plot_with(tips + [draw_bucket(edit rng)])
  survey = analyze(plot, clicks + clicks_at(:ground(3), ticks), 1h, 10m, Signature {}, log: [])
  expect survey.clogs.top.spans == without.clogs.top.spans
  expect survey.measurements.map(storm => Measurement { ..storm, readings: storm.readings[..3] })
    == without.measurements
}

test "a top clog that one gauge shows isn't hidden by others that were quiet too" (seed: Int) {
  var rng = random.new(seed)
  quiet = 130 + rng.below(590)
  resumes = 30 + quiet
  ticks = ticking(0, resumes + 30, 2 + rng.below(quiet / 6 - 2))  // at least six in the quiet
  tips = List.filled_by(2 + rng.below(4), _ => draw_bucket(edit rng))
  drips = tips.map(_ => [rng.below(30), 30, resumes, resumes + rng.below(30)][..].sorted())

  is_shown = tips.any(tip => {
    alone =
      analyze(plot_with([tip]), plot_clicks([drips[0], ticks]), 2h, 10m, Signature {}, log: [])
    not alone.clogs.top.spans.is_empty()
  })

  expect is_shown or tips.all(tip => tip > 0.2)
  survey = analyze(plot_with(tips), plot_clicks(drips + [ticks]), 2h, 10m, Signature {}, log: [])

  // The later drips are a storm only if the top is still ticking when they come.
  storm_count = if is_shown and ticks[ticks.size - 1] >= resumes { 2 } else { 1 }
  expect survey.top_was_clogged() == List.filled(storm_count, is_shown)
}

test "a drip in a large bucket shows that it may be raining, though a small one is quiet" {
  clicks = plot_clicks([[2, 4], [100, 200, 300, 390], ticking(0, 400, 10)])
  expect analyze(plot_with([0.2, 1]), clicks, 2h, 10m, Signature {}, log: []).top_was_clogged()
    == [false]
}

test "a top clog is followed back past the first drip, so its earlier ticks join no storms" {
  // The first shower's drips are over before the blocked funnel has let one bucket through.
  survey = surveyed(ticking(20, 900, 20), [1, 2, 5, 9, 500, 503, 520], [])
  expect survey.outline() == [(20, 20, 24), (500, 520, 21)]
  expect survey.top_was_clogged() == [true, true]
}

test "a top funnel's even ticking is a clog as a whole or not at all" (seed: Int) {
  var rng = random.new(seed)
  ticks = ticking(rng.below(200), 400 + rng.below(600), 5 + rng.below(50))
  drips = draw_ticking(edit rng)[0]
  survey = surveyed(ticks, drips, [])
  if survey.clogs.top.spans.is_empty() { return }

  expect survey.clogs.top.spans
    == [Span { start: minute(ticks[0]), end: minute(ticks[ticks.size - 1]) }]

  // So only dripping keeps a storm going.
  for (first, last, _) in survey.outline() {
    for at in first..last { expect drips.any(drip => at < drip <= at + 60) }
  }
}

// The gauge ticks at exactly this pace for eleven hours, and its logger cuts each time short.
fn logged_ticks(gauge: GaugeId, first: Moment, pace: Duration, precision: Duration) -> List<Click> {
  List.filled_by(11h.micros() / pace.micros() + 1, i => Click {
    time: (first + i * pace).round_down(precision),
    gauge,
  })
}

test "perfectly even ticking is a clog and joins no storms, however it's logged" (seed: Int) {
  var rng = random.new(seed)
  pace = 2m + rng.below([1, 120_000, 1_200_000][rng.below(3)]) * 1ms
  precision = [1ms, 1s, 1m, 1m][rng.below(4)]

  // With no spread at all, a pause that's written a second longer is uneven.
  spread = Spread(max([0, 5, 30, 100][rng.below(4)], if precision == 1s { 1 } else { 0 }))

  // Two storms are ten hours apart, and the first may be before 1970.
  (start, is_top) = (rng.below(2000) - 1000, rng.below(2) == 0)
  gauge: GaugeId = if is_top { :top } else { :ground(1) }
  ticks = logged_ticks(gauge, minute(start) + rng.below(60_000) * 1ms, pace, precision)
  rain = if is_top { [] } else { clicks_at(:top, [start, start + 600]) }
  drips = clicks_at(:ground(0), [start + 4, start + 605])
  plot = plot_with([0.2, draw_bucket(edit rng)])
  survey = analyze(plot, rain + drips + ticks, 2h, 10m, Signature { spread }, log: [])

  found = if is_top { survey.clogs.top } else { survey.clogs.ground[1] }
  expect found.spans == [Span { start: ticks[0].time, end: ticks[ticks.size - 1].time }]
  expect survey.measurements.map(storm => storm.throughfall?.share)
    == if is_top { [none, none] } else { [100, 100] }
}

test "an outage outranks a clog, which is still reported" {
  survey = surveyed([0, 5], [8], ticking(6, 200, 10), [outage(:ground(1), -90, -60)])
  expect survey.statuses(1) == [:out_of_service]
  expect survey.clogs.ground[1].spans.size == 1
}

test "the remaining clicks of a gauge that's out keep a storm going, but are in no figure" {
  survey = surveyed([0, 100], [4], [1, 50, 130], [outage(:ground(1), 10, 20)])
  expect survey.outline() == [(0, 130, 2)]
  expect survey.measurements[0].throughfall
    == measure.Throughfall { gauges: 1, mm: 0.2, share: 50, delay: 4m, dripping: 0s }
}

test "a ground click starts a storm at either end of a top outage, and not outside it" {
  log = [outage(:top, 100, 400)]
  expect surveyed([], [100, 400], [], log).outline() == [(100, 100, 0), (400, 400, 0)]
  expect surveyed([], [99, 401], [], log).outline() == []
}

test "a storm's rain is unknown within the gap of a top outage, and no further" {
  survey = surveyed([0, 130], [0, 130], [], [outage(:top, 60, 70)])
  expect survey.measurements.map(
    storm => (storm.top, storm.showers, storm.rain_mm, storm.throughfall)
  ) == List.filled(2, (Status.out_of_service, none, none, none))
  expect surveyed([0, 130], [0, 130], [], [outage(:top, 61, 69)]).measurements
    == surveyed([0, 130], [0, 130], []).measurements
}

test "an outage outranks a clog at the top too" {
  survey = surveyed(ticking(0, 200, 10), [2, 4], [], [outage(:top, -90, -60)])
  expect survey.measurements.map(storm => storm.top) == [:out_of_service]
  expect survey.clogs.top.spans.size == 1
}

// Whether an hour's ticking from minute 0 is taken for a clog, with a gap of two hours.
fn is_clog_found(rain: [Int], log: [Outage]) -> Bool {
  clicks = clicks_at(:top, rain) + clicks_at(:ground(0), ticking(0, 60, 10))
  survey = analyze(plot_with([0.2]), clicks, 2h, 10m, Signature {}, log)
  not survey.clogs.ground[0].spans.is_empty()
}

test "a top outage explains the ticking that it touches, and none that it only comes near" {
  expect not is_clog_found([], [each(outage(:top, -50, 0), outage(:top, 60, 90))])
  expect is_clog_found([], [each(outage(:top, -50, -1), outage(:top, 61, 90))])
}

test "a top outage joins the showers and outages within the gap of it, as clicks would" {
  (before, after) = (-20, each(100, 101))
  is_dry = after - before > 120
  expect is_clog_found([after], [outage(:top, -50, before)]) == is_dry
  expect is_clog_found([before], [outage(none, after, 200)]) == is_dry
  expect is_clog_found([], [outage(:top, after, 200), outage(:top, before, before)]) == is_dry
}

import ./helpers { minute }

fn rain(at: Int) -> MarkedClick { MarkedClick { time: minute(at), gauge: :top, state: :sound } }

fn drip(at: Int) -> MarkedClick {
  MarkedClick { time: minute(at), gauge: :ground(0), state: :sound }
}

// The gap is an hour, and the top gauge is never out of service or clogged.
fn divided(clicks: [MarkedClick], lead: Lead = 5m) -> Division {
  divide(clicks, 1h, lead, Outages([], 1), Timeline.new())
}

// Returns each storm's first minute, last minute and number of clicks.
fn outline(clicks: [MarkedClick]) -> List<(Int, Int, Int)> {
  divided(clicks).storms.map(
    storm => (storm.span.start.seconds() / 60, storm.span.end.seconds() / 60, storm.clicks.size)
  )
}

expect divided([]) == Division { storms: [], strays: [] }

test "a pause longer than the gap ends a storm, and one of just the gap doesn't" {
  expect outline([rain(0), rain(60), rain(121)]) == [(0, 60, 2), (121, 121, 1)]
}

test "dripping stays with its shower for as long as it goes on" {
  clicks = [rain(0), drip(50), drip(110), drip(170), drip(231)]
  expect outline(clicks) == [(0, 170, 4)]
  expect divided(clicks).strays == [drip(231)]
}

test "showers whose dripping overlaps are one storm" {
  expect outline([rain(0), rain(150), drip(160)]) == [(0, 0, 1), (150, 160, 2)]
  expect outline([rain(0), drip(50), drip(100), rain(150), drip(160)]) == [(0, 160, 5)]
}

test "clicks below the canopy don't start a storm" {
  clicks = [drip(0), drip(4), rain(10)]
  expect outline(clicks) == [(10, 10, 1)]
  expect divided(clicks).strays == [drip(0), drip(4)]
}

test "a ground bucket that fills just before the top one belongs to the storm" {
  expect outline([drip(4), drip(5), drip(9), rain(10)]) == [(10, 10, 3)]
  expect divided([drip(9), rain(10)], lead: 0s).strays == [drip(9)]
}

test "a drip that ties with the first rain belongs to the storm, in either order" {
  expect outline([drip(5), rain(5)]) == [(5, 5, 2)]
  expect outline([rain(5), drip(5)]) == [(5, 5, 2)]
}

test "the order of the clicks doesn't matter" {
  expect outline([drip(160), rain(150), drip(50), rain(0)]) == [(0, 50, 2), (150, 160, 2)]
}

import ./helpers { minute, ticking }

// Returns the first and last minute of each clog.
fn found(clicks: [Int], rain: [Int] = [], stride: Stride = 1) -> List<(Int, Int)> {
  times = clicks.map(minute)
  find(Series { times, stride }, spans.runs_of(rain.map(minute), 1h), Signature {}).spans
    .map(span => (span.start.seconds() / 60, span.end.seconds() / 60))
}

expect found([]) == []

test "ticking that outlasts the rain is a clog, from its first tick" {
  expect found(ticking(10, 200, 10), rain: ticking(0, 45, 1)) == [(10, 200)]
}

test "steady rain isn't a clog, even if it reaches the ground late" {
  expect found(ticking(30, 630, 10), rain: ticking(0, 600, 10)) == []
}

test "dripping that dies away isn't a clog" {
  expect found([5, 8, 12, 17, 23, 31, 41, 54, 71, 94, 130, 190], rain: [0, 1, 2]) == []
}

test "a clog lasts an hour, and has five pauses" {
  expect found(ticking(0, 60, 12)) == [(0, 60)]
  expect found(ticking(0, 55, 5) + [59]) == []
  expect found(ticking(0, 400, 100)) == []
}

test "a clog is slow" {
  expect found(ticking(0, 90, 2)) == [(0, 90)]
  expect found(ticking(0, 90, 1)) == []
}

test "the longest pause may be 30% more than the shortest" {
  expect found([0, 20, 46, 66, 92, 112]) == [(0, 112)]
  expect found([0, 20, 47, 67, 93, 113]) == []
}

// Lists the minutes from 0 to just past 90, with these pauses by turns.
fn by_turns(first: Int, second: Int) -> List<Int> {
  ticking(0, 90, first + second).flat_map(at => [at, at + first])
}

test "in whole minutes it may be one minute more, but not two, and each still has to be slow" {
  expect found(by_turns(2, 3)) == [(0, 92)]
  expect found(by_turns(3, 5)) == []
  expect found(by_turns(1, 2)) == []
}

// Whether there's a clog once the clicks at these positions have come a microsecond later.
fn is_found_if_late(clicks: [Int], late: [Int], stride: Stride = 1) -> Bool {
  times = List.filled_by(clicks.size, i => minute(clicks[i]) + late.count(at => at == i) * 1us)
  not find(Series { times, stride }, Timeline.new(), Signature {}).spans.is_empty()
}

test "one click that's off the minute takes that minute's allowance from its stretch" {
  hour = by_turns(2, 3).filter(at => at <= 60)
  expect is_found_if_late(hour, [])
  expect not is_found_if_late(hour, [each(0..25)])

  // The clicks that no pause begins or ends on don't matter, nor do those outside the stretch.
  doubled = hour.flat_map(at => [at, at + 1])
  expect is_found_if_late(doubled, ticking(1, 49, 2), stride: 2)
  expect is_found_if_late([-9] + hour + [69], [0, 26])
}

test "pauses of whole minutes aren't enough, if the times have seconds" {
  seconds = each(1s, 30s)
  times = by_turns(2, 3).map(at => minute(at) + seconds)
  expect find(Series { times, stride: 1 }, Timeline.new(), Signature {}).spans == []
}

test "one click of rain anywhere in the hour explains it" {
  expect found(ticking(0, 60, 12), rain: [each(0, 30, 60)]) == []
  expect found(ticking(0, 60, 12), rain: [-1, 61]) == [(0, 60)]
}

test "a clog is followed as its pace drifts, but not across a jump" {
  clicks = [0, 1, 2, 6, 12] + ticking(20, 100, 10) + [115, 145, 206]
  expect found(clicks) == [(2, 145)]
}

test "a sudden change of pace doesn't split a clog, but a rest does" {
  expect found(ticking(0, 60, 5) + ticking(80, 200, 20)) == [(0, 200)]
  expect found(ticking(0, 60, 5) + ticking(300, 400, 20)) == [(0, 60), (300, 400)]
}

test "a small bucket is judged by the water that a large one holds" {
  expect found(ticking(0, 90, 1), stride: 10) == [(0, 90)]

  // This is only one large bucket, so it may be drizzle that the top gauge hasn't shown yet.
  expect found(ticking(5, 105, 10), rain: [0, 110], stride: 10) == []
}

test "a stumble between two large buckets' worth of clicks doesn't cut a clog short" {
  expect found(ticking(0, 160, 10) + [179, 180, 181, 200, 210, 220], stride: 2) == [(0, 220)]
}

test "the same click many times over isn't a clog" { expect found(List.filled(20, 7)) == [] }

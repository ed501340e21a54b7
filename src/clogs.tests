import ./helpers { minute, ticking }

// Returns the first and last minute of each clog.
fn found(clicks: [Int], rain: [Int] = [], stride: Stride = 1) -> List<(Int, Int)> {
  times = clicks.map(minute)
  find(Series { times, stride }, spans.runs_of(rain.map(minute), 1h), Signature {}).spans
    .map(span => (span.start.seconds() / 60, span.end.seconds() / 60))
}

expect found([]) == []

test "ticking that outlasts the rain is a clog, from its first tick" {
  expect found(ticking(10, 200, 10), rain: ticking(0, 45, 1)) == [(10, 200)]
}

test "steady rain isn't a clog, even if it reaches the ground late" {
  expect found(ticking(30, 630, 10), rain: ticking(0, 600, 10)) == []
}

test "dripping that dies away isn't a clog" {
  expect found([5, 8, 12, 17, 23, 31, 41, 54, 71, 94, 130, 190], rain: [0, 1, 2]) == []
}

test "a clog lasts an hour, and has five pauses" {
  expect found(ticking(0, 60, 12)) == [(0, 60)]
  expect found(ticking(0, 55, 5) + [59]) == []
  expect found(ticking(0, 400, 100)) == []
}

test "a clog is slow" {
  expect found(ticking(0, 90, 2)) == [(0, 90)]
  expect found(ticking(0, 90, 1)) == []
}

test "the longest pause may be 30% more than the shortest" {
  expect found([0, 20, 46, 66, 92, 112]) == [(0, 112)]
  expect found([0, 20, 47, 67, 93, 113]) == []
}

test "one click of rain anywhere in the hour explains it" {
  expect found(ticking(0, 60, 12), rain: [each(0, 30, 60)]) == []
  expect found(ticking(0, 60, 12), rain: [-1, 61]) == [(0, 60)]
}

test "a clog is followed as its pace drifts, but not across a jump" {
  clicks = [0, 1, 2, 6, 12] + ticking(20, 100, 10) + [115, 145, 206]
  expect found(clicks) == [(2, 145)]
}

test "a sudden change of pace doesn't split a clog, but a rest does" {
  expect found(ticking(0, 60, 5) + ticking(80, 200, 20)) == [(0, 200)]
  expect found(ticking(0, 60, 5) + ticking(300, 400, 20)) == [(0, 60), (300, 400)]
}

test "a small bucket is judged by the water that a large one holds" {
  expect found(ticking(0, 90, 1), stride: 10) == [(0, 90)]

  // This is only one large bucket, so it may be drizzle that the top gauge hasn't shown yet.
  expect found(ticking(5, 105, 10), rain: [0, 110], stride: 10) == []
}

test "a stumble between two large buckets' worth of clicks doesn't cut a clog short" {
  expect found(ticking(0, 160, 10) + [179, 180, 181, 200, 210, 220], stride: 2) == [(0, 220)]
}

test "the same click many times over isn't a clog" { expect found(List.filled(20, 7)) == [] }

import ./helpers { between, outage }

test "an outage includes both of its ends, and is near whatever is within the margin of it" {
  outages = Outages([outage(:ground(0), 100, 200)], 2)
  expect outages.is_ground_out(0, each(between(0, 100), between(200, 200), between(0, 300)), 0s)
  expect not outages.is_ground_out(0, each(between(0, 99), between(201, 300)), 0s)
  expect outages.is_ground_out(0, each(between(0, 40), between(260, 300)), 1h)
  expect not outages.is_ground_out(0, each(between(0, 39), between(261, 300)), 1h)
}

test "a short outage inside a long one doesn't cut it short" {
  outages = Outages([outage(:top, 10, 20), outage(:top, 0, 100), outage(none, 30, 40)], 0)
  expect outages.top.spans == [between(0, 100)]
}

type Minute = Int where 0 <= it <= 60
type Length = Int where 0 <= it <= 15
type Whose = all | top | first | second
data Row { whose: Whose, from: Minute, length: Length }

test "rows may repeat, overlap and come in any order" (
  rows: List<Row>,
  at: Minute,
  margin: Length,
) {
  log = rows.map(row => {
    gauge: GaugeId? = match row.whose {
      :all => none
      :top => :top
      :first => :ground(0)
      :second => :ground(1)
    }

    outage(gauge, row.from, row.from + row.length)
  })

  (outages, span) = (Outages(log, 2), between(at, at + 2))
  near = rows
    .filter(row => at - margin <= row.from + row.length and row.from <= at + 2 + margin)
    .map(row => row.whose)
  expect outages.is_top_out(span, margin * 1m) == (near.has(:all) or near.has(:top))
  expect outages.is_ground_out(0, span, margin * 1m) == (near.has(:all) or near.has(:first))
  expect outages.is_ground_out(1, span, margin * 1m) == (near.has(:all) or near.has(:second))
}

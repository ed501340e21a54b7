// Blocked funnels, on the ground and at the top.
import server/scenarios { CommandResult }
import ../helpers { ticking }
import ../main {
  Inputs, gauge_file, one_below, rows, rows_at, storms_table, three_below, totals_table,
  unequal_buckets,
}

const two_showers = rows("top", "06:00 06:10 10:00 10:05")

// The funnel of b ticks every 20 minutes, from one shower until after the next.
const clogged_day = Inputs(
  two_showers
    + rows("a", "06:15 10:10 10:20")
    + rows("b", "06:10 06:30 06:50 07:10 07:30 07:50 08:10 08:30 08:50 09:10 09:30 09:50")
    + rows("b", "10:11 10:30"),
  unequal_buckets,
)

test "a clog is reported and left out, and doesn't join two storms" with scenarios {
  expected = """
    21 clicks: 10 in 2 storms, 11 stray

    Storms (depths in mm, times in minutes)
    Storm  Start                Length  Showers   Rain  Ground   Share  Delay  Dripping  Gauges
        1  2026-06-01 06:00:00    15.0        1  0.400   0.200   50.0%   15.0       5.0     1/2
        2  2026-06-01 10:00:00    20.0        1  0.400   0.400  100.0%   10.0      15.0     1/2

    Left out of the averages
    Storm  Gauges
        1  b (clogged)
        2  b (clogged)

    Clogged funnels
    Gauge  From                 To
    b      2026-06-01 06:10:00  2026-06-01 10:30:00

    Stray clicks
    Gauge  From                 To                   Clicks  Cause
    b      2026-06-01 06:30:00  2026-06-01 10:30:00      11  clog

    """
  expect clogged_day.run() == CommandResult { stdout: expected }
}

test "the gauges table gives no depth for a clogged or silent gauge" with scenarios {
  expected = """
    storm,gauge,status,clicks,mm,delay_min
    1,a,working,1,0.200,15.0
    1,b,clogged,1,,
    2,a,working,2,0.400,10.0
    2,b,clogged,2,,

    """
  expect clogged_day.run("--csv gauges") == CommandResult { stdout: expected }
  expect Inputs(two_showers, unequal_buckets)
    .run("--csv gauges").stdout
    .ends_with("\n2,b,silent,0,,\n")
}

test "a longer --clog-pause or --clog-length misses a clog" with scenarios {
  expect clogged_day.run(each("--clog-pause 41m", "--clog-length 4h")).stdout
    .starts_with("21 clicks: 21 in 1 storm, 0 stray\n")
}

test "a narrower --clog-spread misses a clog whose ticks wobble" with scenarios {
  inputs = Inputs(rows("top", "06:00") + rows("a", "06:10 06:30 06:52 07:12 07:34 07:54"))
  expect inputs.run("--clog-spread 10").stdout.contains("a (clogged)")
  expect not inputs.run("--clog-spread 9").stdout.contains("clog")
}

test "an even clog is found if its logger records whole minutes" with scenarios {
  clicks = rows("top", "06:00 06:01 06:03 06:04 06:07 12:00 12:02")
    + rows("a", "06:04 06:06 06:09 06:20 12:05")
    + rows_at("b", List.filled_by(100, i => 365 + 7 * i / 2))  // every 3.5 minutes from 06:05
  expect Inputs(clicks).run("--csv totals") == totals_table("2,1.400,1.000,71.4")
}

test "a clog's pauses may differ by one minute only if their times are whole minutes"
    with scenarios {
  clicks = rows_at("top", ticking(360, 369, 1), ":00")
    + rows_at("a", List.filled_by(31, i => 370 + 5 * i / 2), ":00")      // 2 and 3 minutes apart
    + rows_at("b", List.filled_by(21, i => 370 + 4 * i - i % 2), ":00")  // 3 and 5
    + rows_at("c", List.filled_by(21, i => 370 + 7 * i / 2), ":30")      // 3 and 4
  expected = """
    storm,gauge,status,clicks,mm,delay_min
    1,a,clogged,31,,
    1,b,working,21,4.200,10.0
    1,c,working,21,4.200,10.5

    """
  expect Inputs(clicks, three_below).run("--csv gauges") == CommandResult { stdout: expected }
}

test "a pause is held against --clog-pause as it's written, even in whole minutes" with scenarios {
  // Both funnels tick every 170 seconds from 06:10, but the logger of a drops the seconds.
  ticks = List.filled_by(25, i => 370 * 60 + 170 * i)
  clicks = rows("top", "06:00 06:03")
    + rows_at("a", ticks.map(second => second / 60))
    + ticks.map(second => rows_at("b", [second / 60], ":{(second % 60).zero_pad(2)}")).join("")
  expected = """
    storm,gauge,status,clicks,mm,delay_min
    1,a,working,25,5.000,10.0
    1,b,clogged,25,,

    """
  expect Inputs(clicks).run("--clog-pause 150s --csv gauges") == CommandResult { stdout: expected }
}

test "a gauge with half the top's bucket needs eleven ticks to be clogged" with scenarios {
  clicks = rows_at("top", ticking(360, 364, 1))
    + rows_at("a", ticking(370, 440, 7), ":00")
    + rows_at("b", ticking(370, 433, 7), ":00")
  expected = """
    26 clicks: 25 in 1 storm, 1 stray

    Storms (depths in mm, times in minutes)
    Storm  Start                Length  Showers   Rain  Ground   Share  Delay  Dripping  Gauges
        1  2026-06-01 06:00:00    73.0        1  1.000   1.000  100.0%   10.0      69.0     1/2

    Left out of the averages
    Storm  Gauges
        1  a (clogged)

    Clogged funnels
    Gauge  From                 To
    a      2026-06-01 06:10:00  2026-06-01 07:20:00

    Stray clicks
    Gauge  From                 To                   Clicks  Cause
    a      2026-06-01 07:20:00  2026-06-01 07:20:00       1  clog

    """
  expect Inputs(clicks, gauge_file(["0.1", "0.1"])).run() == CommandResult { stdout: expected }
}

test "a storm has no share if the top funnel was blocked" with scenarios {
  clicks = rows("top", "06:00 06:20 06:40 07:00 07:20 07:40 08:00") + rows("a", "06:02 06:05")
  expected = """
    9 clicks: 9 in 1 storm, 0 stray

    Storms (depths in mm, times in minutes)
    Storm  Start                Length  Showers   Rain  Ground  Share  Delay  Dripping  Gauges
        1  2026-06-01 06:00:00     5.0        1  1.400       -      -      -         -     0/2

    Left out of the averages
    Storm  Gauges
        1  all, since top was clogged

    Clogged funnels
    Gauge  From                 To
    top    2026-06-01 06:00:00  2026-06-01 08:00:00

    """
  expect Inputs(clicks, unequal_buckets).run() == CommandResult { stdout: expected }
}

test "once a top clog is over, a click on the ground starts no storm" with scenarios {
  clicks = rows_at("top", ticking(360, 480, 20)) + rows("a", "06:02 06:05 13:00 15:00 17:00:01")
  expected = """
    12 clicks: 9 in 1 storm, 3 stray

    Storms (depths in mm, times in minutes)
    Storm  Start                Length  Showers   Rain  Ground  Share  Delay  Dripping  Gauges
        1  2026-06-01 06:00:00     5.0        1  1.400       -      -      -         -     0/1

    Left out of the averages
    Storm  Gauges
        1  all, since top was clogged

    Clogged funnels
    Gauge  From                 To
    top    2026-06-01 06:00:00  2026-06-01 08:00:00

    Stray clicks
    Gauge  From                 To                   Clicks  Cause
    a      2026-06-01 13:00:00  2026-06-01 15:00:00       2  no rain
    a      2026-06-01 17:00:01  2026-06-01 17:00:01       1  no rain

    """
  expect Inputs(clicks, one_below).run() == CommandResult { stdout: expected }
}

test "the gauges table gives no delay if the top funnel was blocked" with scenarios {
  clicks =
    rows("top", "06:00 06:30 07:00 07:30 08:00 08:30 09:00 09:30") + rows("a", "05:55 06:05 09:10")
  expected = """
    storm,gauge,status,clicks,mm,delay_min
    1,a,working,2,0.400,
    1,b,silent,0,,
    2,a,working,1,0.200,
    2,b,silent,0,,

    """
  expect Inputs(clicks, unequal_buckets).run("--csv gauges") == CommandResult { stdout: expected }
}

// The top gauge ticks every 20 minutes from 06:00 to 13:40.
const steady_top = rows_at("top", ticking(360, 820, 20))

test "one large bucket on the ground doesn't hide a clog at the top" with scenarios {
  drips = ticking(361, 385, 1) + ticking(791, 815, 1)
  clicks = steady_top
    + rows_at("a", drips)
    + rows_at("b", drips)
    + rows_at("c", ticking(365, 385, 5) + ticking(795, 815, 5))
  expect Inputs(clicks, gauge_file(["0.2", "0.2", "1"])).run("--csv storms") == storms_table([
    "1,2026-06-01 06:00:00,2026-06-01 06:25:00,1,4.400,clogged,,,,,0",
    "2,2026-06-01 13:11:00,2026-06-01 13:35:00,1,0.400,clogged,,,,,0",
  ])
}

test "drizzle isn't a clog at the top if only a large bucket counts" with scenarios {
  inputs = Inputs(steady_top + rows("b", "08:10 10:50 13:30"), gauge_file(["0.2", "1"]))
  expect inputs.run("--csv totals") == totals_table("1,4.800,3.000,62.5")
}

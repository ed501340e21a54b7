// How clicks are divided into storms and strays, and how the report and the tables show them.
import server/scenarios { CommandResult }
import ../helpers { ticking }
import ../main { Inputs, click_file, one_below, rows, rows_at, unequal_buckets }

const above =
  click_file(rows("top", "06:00 06:04 06:05 06:11 09:00 15:00 15:03 23:00"), "above.csv")

const below = click_file(
  rows("a", "01:00 02:30 06:08 06:20 07:30 09:12 15:10 20:00")
    + rows("b", "01:10 06:12 06:19 06:45 09:40"),
  "below.csv",
)

pub const showery_day = Inputs { gauges: unequal_buckets, clicks: [above, below] }

test "the report has the storms, the gauges that were left out, and the strays" with scenarios {
  expected = """
    21 clicks: 17 in 3 storms, 4 stray

    Storms (depths in mm, times in minutes)
    Storm  Start                Length  Showers   Rain  Ground  Share  Delay  Dripping  Gauges
        1  2026-06-01 06:00:00   220.0        2  1.000   0.600  60.0%   10.0      40.0     2/2
        2  2026-06-01 15:00:00    10.0        1  0.400   0.200  50.0%   10.0       7.0     1/2
        3  2026-06-01 23:00:00     0.0        1  0.200       -      -      -         -     0/2

    Left out of the averages
    Storm  Gauges
        2  b (silent)
        3  a (silent), b (silent)

    Stray clicks
    Gauge  From                 To                   Clicks  Cause
    a      2026-06-01 01:00:00  2026-06-01 02:30:00       2  no rain
    b      2026-06-01 01:10:00  2026-06-01 01:10:00       1  no rain
    a      2026-06-01 20:00:00  2026-06-01 20:00:00       1  no rain

    """
  reordered = Inputs { ..showery_day, clicks: [below, above] }
  expect each(showery_day, reordered).run() == CommandResult { stdout: expected }
}

test "the storms table leaves unknown figures empty" with scenarios {
  expected = """
    storm,start,end,showers,rain_mm,top_gauge,ground_mm,share_percent,delay_min,dripping_min,gauges_used
    1,2026-06-01 06:00:00,2026-06-01 09:40:00,2,1.000,working,0.600,60.0,10.0,40.0,2
    2,2026-06-01 15:00:00,2026-06-01 15:10:00,1,0.400,working,0.200,50.0,10.0,7.0,1
    3,2026-06-01 23:00:00,2026-06-01 23:00:00,1,0.200,working,,,,,0

    """
  expect showery_day.run("--csv storms") == CommandResult { stdout: expected }
}

test "the clicks table has every click, with zoned times in UTC" with scenarios {
  // The clocks go back between the rain and its drip.
  clicks = "a,2026-10-25T02:01:00+01:00\ntop,2026-10-25T02:59:00+02:00\nb,2026-10-24T12:00:00Z\n"
  expected = """
    gauge,time,storm,stray
    top,2026-10-25T00:59:00Z,1,
    a,2026-10-25T01:01:00Z,1,
    b,2026-10-24T12:00:00Z,,no rain

    """
  expect Inputs(clicks).run("--csv clicks") == CommandResult { stdout: expected }
}

test "a file with no clicks has no storms" with scenarios {
  expect Inputs("").run() == CommandResult { stdout: "0 clicks: 0 in 0 storms, 0 stray\n" }
}

test "a shorter gap splits a storm" with scenarios {
  expect showery_day.run("--gap 1h").stdout.starts_with("21 clicks: 17 in 4 storms, 4 stray\n")
}

test "the lead takes in early clicks, and is never more than the gap" with scenarios {
  inputs = Inputs(rows("top", "06:00") + rows("a", "05:30 05:50"))
  expect inputs.run().stdout.starts_with("3 clicks: 2 in 1 storm")
  expect inputs.run("--lead 30m").stdout.starts_with("3 clicks: 3 in 1 storm")
  expect inputs.run("--gap 9m").stdout.starts_with("3 clicks: 1 in 1 storm")
}

test "a delay may be negative by up to the lead, and its halves round away from zero"
    with scenarios {
  clicks = rows("top", "06:00:00 06:05:00") + rows("a", "05:59:51") + rows("b", "05:39:59 05:40:00")
  expected = """
    storm,gauge,status,clicks,mm,delay_min
    1,a,working,1,0.200,-0.2
    1,b,working,1,0.200,-20.0

    """
  expect Inputs(clicks).run("--gap 20m --lead 1h --csv gauges")
    == CommandResult { stdout: expected }
}

test "strays share a row up to a pause of just the gap" with scenarios {
  expect Inputs(rows("a", "01:00 03:00 05:00:01")).run().stdout.lines()[4..] == [
    "a      2026-06-01 01:00:00  2026-06-01 03:00:00       2  no rain",
    "a      2026-06-01 05:00:01  2026-06-01 05:00:01       1  no rain",
  ]
}

test "every count on the report's first line has its commas" with scenarios {
  expected = """
    1,200 clicks: 1,200 in 1 storm, 0 stray

    Storms (depths in mm, times in minutes)
    Storm  Start                Length  Showers     Rain   Ground   Share  Delay  Dripping  Gauges
        1  2026-06-01 06:00:00   602.0        1  120.000  120.000  100.0%    3.0       3.0     1/1

    """
  wet = rows_at("top", ticking(360, 959, 1)) + rows_at("a", ticking(363, 962, 1))
  expect Inputs(wet, one_below).run() == CommandResult { stdout: expected }

  report = Inputs(rows_at("a", ticking(1, 1000, 1)), one_below).run().stdout
  expect report.starts_with("1,000 clicks: 0 in 0 storms, 1,000 stray\n")
  expect report.ends_with(" 1000  no rain\n")  // A table's counts have none.
}

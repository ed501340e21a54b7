// The runs on the files in example/, which README.md shows.
import server/scenarios { CommandResult }
import ../main { File, Inputs, omitted_storms_warning, totals_table }

const gauges_csv: [u8] = embed "../../example/gauges.csv"
const clicks_csv: [u8] = embed "../../example/clicks.csv"
const outages_csv: [u8] = embed "../../example/outages.csv"

pub const example = Inputs {
  gauges: File("gauges.csv", gauges_csv),
  clicks: [File("clicks.csv", clicks_csv)],
}

test "the example's report is what README.md shows" with scenarios {
  expected = """
    58 clicks: 53 in 3 storms, 5 stray

    Storms (depths in mm, times in minutes)
    Storm  Start                Length  Showers   Rain  Ground  Share  Delay  Dripping  Gauges
        1  2026-06-01 06:00:00   245.0        2  2.400   1.890  78.8%    7.0      45.0     3/3
        2  2026-06-02 15:00:00    42.0        1  1.200   0.800  66.7%    8.0      27.0     1/3
        3  2026-06-03 21:30:00     0.0        1  0.200       -      -      -         -     0/3

    Left out of the averages
    Storm  Gauges
        2  oak (clogged), spruce (silent)
        3  beech (silent), oak (silent), spruce (silent)

    Clogged funnels
    Gauge  From                 To
    oak    2026-06-02 15:10:00  2026-06-02 16:43:00

    Stray clicks
    Gauge  From                 To                   Clicks  Cause
    beech  2026-06-02 04:40:00  2026-06-02 04:40:00       1  no rain
    oak    2026-06-02 15:56:00  2026-06-02 16:43:00       4  clog

    """
  expect example.run() == CommandResult { stdout: expected }
}

test "the example's totals are what README.md shows" with scenarios {
  expect example.run("--csv totals") == totals_table(
    "2,3.600,2.690,74.7",
    omitted_storms_warning("1 storm: 1 with 0.200 mm of rain"),
  )
}

test "the example's log has the effect that README.md describes" with scenarios {
  expected = """
    58 clicks: 53 in 3 storms, 5 stray

    Storms (depths in mm, times in minutes)
    Storm  Start                Length  Showers   Rain  Ground  Share  Delay  Dripping  Gauges
        1  2026-06-01 06:00:00   245.0        2  2.400   1.890  78.8%    7.0      45.0     3/3
        2  2026-06-02 15:00:00    42.0        1  1.200   0.800  66.7%    8.0      27.0     1/3
        3  2026-06-03 21:30:00     0.0        -      -       -      -      -         -     0/3

    Left out of the averages
    Storm  Gauges
        2  oak (clogged), spruce (out of service)
        3  all, since tower was out of service

    Clogged funnels
    Gauge  From                 To
    oak    2026-06-02 15:10:00  2026-06-02 16:43:00

    Stray clicks
    Gauge  From                 To                   Clicks  Cause
    beech  2026-06-02 04:40:00  2026-06-02 04:40:00       1  out of service
    oak    2026-06-02 15:56:00  2026-06-02 16:43:00       4  clog

    """
  expect Inputs { ..example, logs: [File("outages.csv", outages_csv)] }.run()
    == CommandResult { stdout: expected }
}

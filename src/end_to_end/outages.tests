// The log of when gauges were out of service.
import random
import server/scenarios { CommandResult }
import ../main {
  File, Inputs, click_file, copies_warning, log_file, rows, storms_table, three_below,
}
import ./drawn

test "clicks during an outage are stray, even in mid-storm, and keep no storm going"
    with scenarios {
  clicks = """
    top,2026-06-01T06:00:00Z
    a,2026-06-01T06:04:59Z
    a,2026-06-01T06:05:00Z
    b,2026-06-01T06:10:00Z
    a,2026-06-01T07:30:00Z
    b,2026-06-01T08:30:00Z
    top,2026-06-01T09:00:00Z
    a,2026-06-01T09:05:00Z
    a,2026-06-01T09:05:01Z
    """
  log = """
    a,2026-06-01T07:00:00Z,2026-06-01T09:05:00Z
    a,2026-06-01T08:05:00+02:00,2026-06-01T09:40:00+02:00
    a,2026-06-01T07:00:00Z,2026-06-01T09:05:00Z
    """
  expected = """
    gauge,time,storm,stray
    top,2026-06-01T06:00:00Z,1,
    a,2026-06-01T06:04:59Z,1,
    b,2026-06-01T06:10:00Z,1,
    top,2026-06-01T09:00:00Z,2,
    a,2026-06-01T09:05:01Z,2,
    a,2026-06-01T06:05:00Z,,out of service
    a,2026-06-01T07:30:00Z,,out of service
    b,2026-06-01T08:30:00Z,,no rain
    a,2026-06-01T09:05:00Z,,out of service

    """
  var inputs = Inputs(clicks, three_below, log)
  inputs.clicks.push(click_file("a,2026-06-01T07:30:00Z\n", "again.csv"))
  expect inputs.run("--csv clicks")
    == CommandResult { stdout: expected, stderr: copies_warning("1 copy") }
}

test "a logged test pour is no storm, and its repeats bring no warning" with scenarios {
  clicks = rows("top", "10:00 10:00 10:01") + rows("a", "10:10 10:10")
  log = each("*,2026-06-01 10:00,2026-06-01 10:10", "*,,")
  expected = """
    5 clicks: 0 in 0 storms, 5 stray

    Stray clicks
    Gauge  From                 To                   Clicks  Cause
    top    2026-06-01 10:00:00  2026-06-01 10:01:00       3  out of service
    a      2026-06-01 10:10:00  2026-06-01 10:10:00       2  out of service

    """
  expect Inputs(clicks, three_below, log).run() == CommandResult { stdout: expected }
}

test "a ground gauge is out of service in the storms within the gap of its outage" with scenarios {
  clicks =
    rows("top", "06:00 06:05") + rows("a", "06:03 06:30 08:30") + rows("b", "06:04 06:10 08:30:01")
  log = """
    a,2026-06-01 08:30,2026-06-01 09:00
    b,2026-06-01 08:30:01,2026-06-01 09:00
    b,,2026-06-01 03:59:59
    c,,2026-06-01 04:00
    """
  expected = """
    storm,gauge,status,clicks,mm,delay_min
    1,a,out of service,2,,
    1,b,working,2,0.400,4.0
    1,c,out of service,0,,

    """
  inputs = Inputs(clicks, three_below, log)
  expect inputs.run("--csv gauges") == CommandResult { stdout: expected }
  expect inputs.run().stdout.contains("1  a (out of service), c (out of service)\n")
}

test "ground gauges keep their depths, but have no delay, while the top gauge is out"
    with scenarios {
  ticks = "06:10 06:25 06:40 06:55 07:10 07:25 07:40"
  clicks = rows("top", "06:00 06:03")
    + rows("a", "06:04 06:09")
    + rows("b", ticks)
    + rows("c", ticks)
    + rows("a", "12:00 12:10 12:15", day: 2)
    + rows("b", "12:02", day: 2)
  log = "b,2026-06-01 08:00,2026-06-01 08:10\ntop,2026-06-02 11:00,\n"
  expected = """
    storm,gauge,status,clicks,mm,delay_min
    1,a,working,2,0.400,4.0
    1,b,out of service,0,,
    1,c,clogged,0,,
    2,a,working,3,0.600,
    2,b,working,1,0.200,
    2,c,silent,0,,

    """
  expect Inputs(clicks, three_below, log).run("--csv gauges") == CommandResult { stdout: expected }
}

test "steady rain isn't a clog at the top just because the ground's logger died" with scenarios {
  clicks = rows("top", "06:00 06:15 06:30 06:45 07:00 07:15 07:30 07:45") + rows("a", "06:05")
  expect Inputs(clicks, three_below, log: "a,2026-06-01 06:10,\n").run("--csv storms")
    == storms_table(["1,2026-06-01 06:00:00,2026-06-01 07:45:00,1,1.600,working,,,,,0"])
}

test "steady rain isn't a clog on the ground just because the top gauge was out" with scenarios {
  clicks = rows("a", "06:00 06:15 06:30 06:45 07:00 07:15 07:30 08:40 10:20 10:50")
    + rows("b", "06:20 07:10")
    + rows("top", "10:30 10:35")
    + rows("top", "06:00 06:03", day: 2)
    + rows("a", "06:05", day: 2)
  inputs = Inputs(clicks, three_below, log: "top,,2026-06-01 08:00\n")
  expect inputs.run("--csv storms") == storms_table([
    "1,2026-06-01 06:00:00,2026-06-01 10:50:00,,,out of service,,,,,0",
    "2,2026-06-02 06:00:00,2026-06-02 06:05:00,1,0.400,working,0.200,50.0,5.0,2.0,1",
  ])
}

test "the report shows a flat battery, test pours and a fallen mast" with scenarios {
  clicks = rows("top", "06:00 06:02 06:05 06:09 06:15")
    + rows("a", "06:04 06:08 06:14 06:30")
    + rows("b", "06:06 06:12 06:40")
    + rows("c", "06:05")
    + rows("top", "10:00 10:01 10:02", day: 2)
    + rows("a", "10:10 10:11", day: 2)
    + rows("a", "14:00 14:20", day: 3)
    + rows("b", "14:05", day: 3)
  log = """
    gauge,from,to,note
    c,2026-06-01 06:07,,battery flat
    *,2026-06-02 09:45,2026-06-02 10:30,test pours
    top,2026-06-03 00:00,2026-06-04 00:00,mast down

    """
  expected = """
    21 clicks: 16 in 2 storms, 5 stray

    Storms (depths in mm, times in minutes)
    Storm  Start                Length  Showers   Rain  Ground  Share  Delay  Dripping  Gauges
        1  2026-06-01 06:00:00    40.0        1  1.000   0.700  70.0%    5.0      25.0     2/3
        2  2026-06-03 14:00:00    20.0        -      -       -      -      -         -     0/3

    Left out of the averages
    Storm  Gauges
        1  c (out of service)
        2  all, since top was out of service

    Stray clicks
    Gauge  From                 To                   Clicks  Cause
    top    2026-06-02 10:00:00  2026-06-02 10:02:00       3  out of service
    a      2026-06-02 10:10:00  2026-06-02 10:11:00       2  out of service

    """
  inputs = Inputs { ..Inputs(clicks, three_below), logs: [File("outages.csv", log)] }
  expect inputs.run() == CommandResult { stdout: expected }
}

test "a second log adds to the first" with scenarios {
  clicks = rows("top", "06:00") + rows("a", "06:05") + rows("b", "06:05")
  var inputs = Inputs(clicks, three_below, log: "a,,\n")
  inputs.logs.push(log_file("b,,\n", "more.csv"))
  expect inputs.run().stdout.starts_with("3 clicks: 1 in 1 storm, 2 stray\n")
}

test "a star in any log is every gauge, even if a gauge has that name" with scenarios {
  inputs = Inputs {
    gauges: File(
      "gauges.csv",
      "gauge,position,mm_per_tip\ntop,above,0.2\na,below,0.2\n*,below,0.2\n",
    ),
    clicks: [
      click_file(rows("top", "06:00 12:00") + rows("a", "06:04 12:02") + rows("*", "06:06 12:04")),
    ],
    logs: [log_file("a,,2026-06-01 06:04\n"), log_file("*,2026-06-01 12:00,\n", "more.csv")],
  }

  expected = """
    gauge,time,storm,stray
    top,2026-06-01 06:00:00,1,
    *,2026-06-01 06:06:00,1,
    a,2026-06-01 06:04:00,,out of service
    top,2026-06-01 12:00:00,,out of service
    a,2026-06-01 12:02:00,,out of service
    *,2026-06-01 12:04:00,,out of service

    """
  expect inputs.run("--csv clicks") == CommandResult { stdout: expected }
}

test "a log with no rows changes nothing" (seed: Int) with scenarios {
  var rng = random.new(seed)
  inputs = drawn.draw(edit rng).inputs(edit rng)
  option = drawn.pick_output(edit rng).option
  empty_log = drawn.file_of(edit rng, "outages.csv", ["gauge,from,to"])
  expect Inputs { ..inputs, logs: [empty_log] }.run(option) == inputs.run(option)
}

// Leaves out the count of clicks, the clicks during outages, and the warning of copies.
fn apart_from_outages(outcome: CommandResult) -> List<Text> {
  expect outcome.exit_code == 0
  before_strays = outcome.stdout.cut_text("\nStray clicks\n").0
  lines = before_strays.lines()[1..].filter(line => not line.ends_with(",,out of service"))
  (lines + outcome.stderr.lines().filter(line => not line.contains("overlap"))).map(
    line => Text(line)
  )
}

test "more clicks during an outage change no storm, clog or figure" (seed: Int) with scenarios {
  var rng = random.new(seed)
  record = drawn.draw(edit rng)
  log = record.draw_log(edit rng)
  option = drawn.pick_output(edit rng).option
  var inputs = record.inputs(edit rng)
  inputs.logs.push(drawn.file_of(edit rng, "outages.csv", log.lines))
  pours = drawn.file_of(edit rng, "pours.csv", log.pours)
  with_pours = Inputs { ..inputs, clicks: [pours] + inputs.clicks }
  expect apart_from_outages(with_pours.run(option)) == apart_from_outages(inputs.run(option))
}

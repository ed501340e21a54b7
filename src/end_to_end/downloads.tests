// Files of clicks that overlap, and rows that repeat within one.
import server/scenarios { CommandResult }
import ../main { Inputs, click_file, copies_warning, repeats_warning, rows, storms_table }
import ./example { example }
import ./storms { showery_day }

test "clicks that repeat within a file are counted, with a warning" with scenarios {
  again = click_file(rows("top", "06:00 06:00") + rows("a", "06:08 06:08 06:11"))
  outcome = Inputs { ..showery_day, clicks: showery_day.clicks + [again] }.run()
  expect outcome.exit_code == 0 and outcome.stdout.starts_with("24 clicks: 20 in 3 storms")
  expect outcome.stderr == copies_warning("2 copies") + repeats_warning("2 clicks")
}

test "a file that's named twice doesn't double the rain or hide a clog" with scenarios {
  inputs = Inputs { ..example, clicks: example.clicks + example.clicks }
  expect inputs.run("--csv storms") == storms_table(
    [
      "1,2026-06-01 06:00:00,2026-06-01 10:05:00,2,2.400,working,1.890,78.8,7.0,45.0,3",
      "2,2026-06-02 15:00:00,2026-06-02 15:42:00,1,1.200,working,0.800,66.7,8.0,27.0,1",
      "3,2026-06-03 21:30:00,2026-06-03 21:30:00,1,0.200,working,,,,,0",
    ],
    copies_warning("58 copies"),
  )
}

test "a gauge has as many clicks at an instant as the file with the most" with scenarios {
  first = click_file(rows("top", "06:00 06:01 06:01") + rows("a", "06:03 06:03"), "first.csv")
  second = click_file(
    rows("top", "06:01:00 06:01:00 06:01:00") + rows("a", "06:03:00") + rows("top", "06:04:00"),
    "second.csv",
  )

  third = click_file(rows("b", "06:03") + rows("top", "06:01") + rows("a", "06:10"), "third.csv")
  inputs = Inputs {
    clicks: each([first, second, third], [third, second, first], [second, third, first]),
  }

  expect inputs.run("--csv storms") == storms_table(
    ["1,2026-06-01 06:00:00,2026-06-01 06:10:00,1,1.000,working,0.400,40.0,3.0,6.0,2"],
    copies_warning("4 copies") + repeats_warning("3 clicks"),
  )
}

test "a copy is found by its instant, however that's written" with scenarios {
  local =
    "top,2026-06-01T08:00:00+02:00\na,2026-06-01T08:05:00+02:00\nb,2026-06-01T20:00:00+02:00\n"
  utc = "top,2026-06-01T06:00:00Z\na,2026-06-01T06:05:01Z\nb,2026-06-01T18:00:00Z\n"
  expected = """
    gauge,time,storm,stray
    top,2026-06-01T06:00:00Z,1,
    a,2026-06-01T06:05:00Z,1,
    a,2026-06-01T06:05:01Z,1,
    b,2026-06-01T18:00:00Z,,no rain

    """
  inputs = Inputs { clicks: [click_file(local, "local.csv"), click_file(utc, "utc.csv")] }
  expect inputs.run("--csv clicks")
    == CommandResult { stdout: expected, stderr: copies_warning("2 copies") }
}

test "another gauge's click at the same instant isn't a copy" with scenarios {
  first = click_file(rows("top", "06:00 06:00") + rows("a", "06:02 06:02"), "first.csv")
  second = click_file(rows("b", "06:02"), "second.csv")
  expect Inputs { clicks: [first, second] }.run("--csv gauges") == CommandResult {
    stdout: "storm,gauge,status,clicks,mm,delay_min\n1,a,working,2,0.400,2.0\n1,b,working,1,0.200,2.0\n",
    stderr: repeats_warning("2 clicks"),
  }
}

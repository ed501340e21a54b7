// Files of clicks that overlap, and rows that repeat within one.
import random
import server/scenarios { CommandResult }
import ../main {
  Inputs, click_file, copies_warning, repeats_warning, rows, storms_table, table_rows,
}
import ./agreement
import ./drawn
import ./example { example }
import ./storms { showery_day }

test "clicks that repeat within a file are counted, with a warning" with scenarios {
  again = click_file(rows("top", "06:00 06:00") + rows("a", "06:08 06:08 06:11"))
  outcome = Inputs { ..showery_day, clicks: showery_day.clicks + [again] }.run()
  expect outcome.exit_code == 0 and outcome.stdout.starts_with("24 clicks: 20 in 3 storms")
  expect outcome.stderr == copies_warning("2 copies") + repeats_warning("2 clicks")
}

test "a file that's named twice doesn't double the rain or hide a clog" with scenarios {
  inputs = Inputs { ..example, clicks: example.clicks + example.clicks }
  expect inputs.run("--csv storms") == storms_table(
    [
      "1,2026-06-01 06:00:00,2026-06-01 10:05:00,2,2.400,working,1.890,78.8,7.0,45.0,3",
      "2,2026-06-02 15:00:00,2026-06-02 15:42:00,1,1.200,working,0.800,66.7,8.0,27.0,1",
      "3,2026-06-03 21:30:00,2026-06-03 21:30:00,1,0.200,working,,,,,0",
    ],
    copies_warning("58 copies"),
  )
}

test "a gauge has as many clicks at an instant as the file with the most" with scenarios {
  first = click_file(rows("top", "06:00 06:01 06:01") + rows("a", "06:03 06:03"), "first.csv")
  second = click_file(
    rows("top", "06:01:00 06:01:00 06:01:00") + rows("a", "06:03:00") + rows("top", "06:04:00"),
    "second.csv",
  )

  third = click_file(rows("b", "06:03") + rows("top", "06:01") + rows("a", "06:10"), "third.csv")
  inputs = Inputs {
    clicks: each([first, second, third], [third, second, first], [second, third, first]),
  }

  expect inputs.run("--csv storms") == storms_table(
    ["1,2026-06-01 06:00:00,2026-06-01 06:10:00,1,1.000,working,0.400,40.0,3.0,6.0,2"],
    copies_warning("4 copies") + repeats_warning("3 clicks"),
  )
}

test "a copy is found by its instant, however that's written" with scenarios {
  local =
    "top,2026-06-01T08:00:00+02:00\na,2026-06-01T08:05:00+02:00\nb,2026-06-01T20:00:00+02:00\n"
  utc = "top,2026-06-01T06:00:00Z\na,2026-06-01T06:05:01Z\nb,2026-06-01T18:00:00Z\n"
  expected = """
    gauge,time,storm,stray
    top,2026-06-01T06:00:00Z,1,
    a,2026-06-01T06:05:00Z,1,
    a,2026-06-01T06:05:01Z,1,
    b,2026-06-01T18:00:00Z,,no rain

    """
  inputs = Inputs { clicks: [click_file(local, "local.csv"), click_file(utc, "utc.csv")] }
  expect inputs.run("--csv clicks")
    == CommandResult { stdout: expected, stderr: copies_warning("2 copies") }
}

test "another gauge's click at the same instant isn't a copy" with scenarios {
  first = click_file(rows("top", "06:00 06:00") + rows("a", "06:02 06:02"), "first.csv")
  second = click_file(rows("b", "06:02"), "second.csv")
  expect Inputs { clicks: [first, second] }.run("--csv gauges") == CommandResult {
    stdout: "storm,gauge,status,clicks,mm,delay_min\n1,a,working,2,0.400,2.0\n1,b,working,1,0.200,2.0\n",
    stderr: repeats_warning("2 clicks"),
  }
}

test "the warnings count the copies, and the repeats that remain" (seed: Int) with scenarios {
  var rng = random.new(seed)
  record = drawn.draw(edit rng)
  clicks = record.clicks()
  copies = record.logged.sum(file => file.size) - clicks.size
  repeats = clicks.size - Set.of(clicks).size
  var expected = ""
  if copies > 0 {
    expected += copies_warning(copies.with_noun("copy", "copies"))
  }

  if repeats > 0 {
    expected += repeats_warning(repeats.with_noun("click", "clicks"))
  }

  inputs = record.inputs(edit rng)
  expected += agreement.clocks_warning_for(table_rows(inputs.run("--csv clicks")), record.gauges)
  expect inputs.run().stderr == expected
}

// Sorts each run of lines whose first time is the same, since rows that tie may come in any order.
fn with_ties_sorted(output: Str) -> List<Text> {
  lines = output.lines().map(line => Text(line))
  lines
    .chunks_by(line => line.cut_text("2026-").1.map(rest => Text(rest.first_bytes(14))))
    .flat_map(run => if run[0].contains("2026-") { run.sorted() } else { copy run })
}

test "files that are reordered, repeated or partly repeated change nothing" (seed: Int)
    with scenarios {
  var rng = random.new(seed)
  record = drawn.draw(edit rng)
  inputs = record.inputs(edit rng)
  var files = copy inputs.clicks
  for number in 0..rng.below(4) {
    part = record.draw_part(edit rng)
    files.push(drawn.file_of(edit rng, "part{number}.csv", part))
  }

  for _ in 0..rng.below(3) { files.push(files[rng.below(files.size)]) }
  rng.shuffle(edit files)
  option = drawn.pick_output(edit rng).option
  outcome = Inputs { ..inputs, clicks: files }.run(option)
  expect outcome.exit_code == 0
  expect with_ties_sorted(outcome.stdout) == with_ties_sorted(inputs.run(option).stdout)
}

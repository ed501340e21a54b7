// Which files are read, and how a run stops at one that's bad.
import random
import server/scenarios { CommandResult }
import ../main {
  File, Inputs, click_file, one_below, open_quote_refusal, refusal, rows, table_rows,
}
import ./drawn

const one_shower = rows("top", "06:00") + rows("a", "06:05")

fn crlf_file(name: Str, lines: [Str]) -> File { File(name, lines.join("\r\n") + "\r\n") }

test "each click comes out once, with its own gauge and time" (seed: Int) with scenarios {
  var rng = random.new(seed)
  var record = drawn.draw(edit rng)
  for edit file in record.files { drawn.add_clutter(edit rng, edit file.lines) }
  printed = table_rows(record.inputs(edit rng).run("--csv clicks"))
  expect printed.map(row => (row[0], row[1])).sorted() == record.clicks().sorted()
}

test "case matters in a gauge's name, but not in a heading or a position" with scenarios {
  gauges = [
    "MM_per_tip,note,Position,Gauge",
    `0.254,,Below,"Oak, north"`,
    "",
    "0.2,mast,ABOVE,top",
    `0.1,,below,"oak, north"`,
  ]
  clicks = [
    "Time,Gauge",
    `2026-06-01 06:01:30.5,"Oak, north"`,
    "2026-06-01 06:00:00.5, top ",
    `2026-06-01 06:09,"Oak, north"`,
  ]
  expected = """
    storm,gauge,status,clicks,mm,delay_min
    1,"Oak, north",working,2,0.508,1.5
    1,"oak, north",silent,0,,

    """
  inputs = Inputs {
    gauges: crlf_file("gauges.csv", gauges),
    clicks: [crlf_file("clicks.csv", clicks)],
  }

  expect inputs.run("--csv gauges") == CommandResult { stdout: expected }
}

test "a quoted cell on one line may have commas, doubled quotes and spaces around it"
    with scenarios {
  lines = [
    "gauge,time,note",
    `top,2026-06-01 06:00, "8"" funnel, new" `,
    `"a",2026-06-01 06:02,""""`,
    `b,2026-06-01 06:05,""`,
  ]
  expected = """
    gauge,time,storm,stray
    top,2026-06-01 06:00:00,1,
    a,2026-06-01 06:02:00,1,
    b,2026-06-01 06:05:00,1,

    """
  inputs = Inputs { clicks: [crlf_file("clicks.csv", lines)] }
  expect inputs.run("--csv clicks") == CommandResult { stdout: expected }
}

test "a bad click names its file, and gives no report" with scenarios {
  bad = click_file(rows("elm", "10:00"), "bad.csv")
  expect Inputs { clicks: [click_file(one_shower), bad] }.run()
    == refusal(1, "bad.csv: line 2: gauge \"elm\" isn't in the list of gauges")
}

test "a bad click after a whole storm gives no totals" with scenarios {
  expect Inputs(one_shower + rows("elm", "10:00", day: 2)).run("--csv totals")
    == refusal(1, "clicks.csv: line 4: gauge \"elm\" isn't in the list of gauges")
}

test "a bad log stops the run" with scenarios {
  expect Inputs(one_shower, log: "b,,\n\na,2026-06-02 10:00,2026-06-02 09:59\n").run()
    == refusal(1, "outages.csv: line 4: \"to\" is before \"from\"")
  expect Inputs(one_shower, log: "a,2026-06-02T10:00:00Z,\n").run()
    == refusal(1, "outages.csv: line 2: times with and without an offset from UTC can't be mixed")
}

test "a bad row anywhere stops the run, and is named" (seed: Int) with scenarios {
  var rng = random.new(seed)
  var record = drawn.draw(edit rng)
  spoiled = rng.below(record.files.size)
  line = drawn.add_bad_row(edit rng, edit record.files[spoiled])
  outcome = record.inputs(edit rng).run(drawn.pick_output(edit rng).option)
  expect (outcome.exit_code, outcome.stdout) == (1, "")
  expect outcome.stderr.starts_with("canopy: {record.files[spoiled].name}: line {line}: ")
}

test "a file that isn't UTF-8 stops the run" with scenarios {
  expect Inputs(one_shower, File("gauges.csv", [u8(0xff)])).run()
    == refusal(1, "gauges.csv: the file isn't UTF-8")
}

test "a file that's missing stops the run" with scenarios {
  expected = refusal(2, "missing.csv: no such file or folder")
  expect Inputs { clicks: [] }.run("missing.csv") == expected
  expect Inputs(one_shower, one_below).run("missing.csv") == expected
  expect Inputs(one_shower).run("--outages missing.csv") == expected
}

test "ditto marks stop the run, and don't swallow the clicks between them" with scenarios {
  ditto = each(" \"", "\"")
  clicks = """
    gauge,time,note
    top,2026-06-01 06:00,{ditto}
    top,2026-06-01 06:01,x
    a,2026-06-01 06:02,x
    top,2026-06-01 06:03,{ditto}
    b,2026-06-01 06:05,

    """
  expect Inputs { clicks: [File("clicks.csv", clicks)] }.run()
    == open_quote_refusal("clicks.csv", 2)
}

test "ditto marks don't swallow a gauge" with scenarios {
  gauges = "gauge,position,mm_per_tip,note\ntop,above,0.2,new\n\na,below,0.2,\"\nb,below,0.2,\"\n"
  expect Inputs(one_shower, File("gauges.csv", gauges)).run() == open_quote_refusal("gauges.csv", 4)
}

test "a quote that's left open anywhere stops the run at its line" (seed: Int) with scenarios {
  var rng = random.new(seed)
  var record = drawn.draw(edit rng)
  spoiled = rng.below(record.files.size)
  line = drawn.add_open_quote(edit rng, edit record.files[spoiled].lines)
  expect record.inputs(edit rng).run() == open_quote_refusal(record.files[spoiled].name, line)
}

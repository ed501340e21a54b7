// Checks on drawn files that the five kinds of output tell one story. Everything is worked out from
// the printed text, beginning with the table of clicks.
import random
import time
import server/scenarios
import ../main { Inputs, Output, table_rows }
import ./drawn { DrawnGauge, DrawnOutage }

// The tables' rows, without their headers.
data Printed {
  report: Text,
  storms: List<List<Text>>,
  gauges: List<List<Text>>,
  clicks: List<List<Text>>,
  totals: List<List<Text>>,
  warnings: Map<Output, Text>,  // standard error for each of those
  log: List<DrawnOutage>,       // what the runs were given
}

fn printed_by(inputs: Inputs, log: [DrawnOutage]) -> Printed {
  runs = Map.of(Output.all, output => (output, inputs.run(output.option)))
  expect runs[:report].exit_code == 0
  Printed {
    report: runs[:report].stdout,
    storms: table_rows(runs[:storms]),
    gauges: table_rows(runs[:gauges]),
    clicks: table_rows(runs[:clicks]),
    totals: table_rows(runs[:totals]),
    warnings: Map.of(Output.all, output => (output, runs[output].stderr)),
    log,
  }
}

const gap = 7200.0

fn seconds_at(stamp: Str) -> F64 {
  moment = time.parse(stamp.trim_suffix("Z") + "Z") else panic("{stamp} isn't a time")
  F64(moment.ms()) / 1000.0
}

// The cell has this many decimals, and is off by at most half of the last one.
fn expect_rounded(cell: Str, exact: F64, places: Int) {
  expect cell.cut('.').1?.size == places
  shown = cell.to_float() else panic("{cell} isn't a number")
  expect (shown - exact).abs() <= 0.50001 / F64(10.pow(places))
}

fn expect_minutes(cell: Str, seconds: F64) { expect_rounded(cell, seconds / 60.0, 1) }

fn Printed.seconds_of(self, storm: Str, gauge: Str) -> List<F64> {
  @clicks.filter(row => row[2] == storm and row[0] == gauge).map(row => seconds_at(row[1]))
}

fn Printed.was_out(self, gauge: Str, from: Str, to: Str, margin: F64) -> Bool {
  @log.any(outage => {
    (outage.gauge == gauge or outage.gauge == "*")
      and (outage.from.is_empty() or seconds_at(outage.from) - seconds_at(to) <= margin)
      and (outage.to.is_empty() or seconds_at(from) - seconds_at(outage.to) <= margin)
  })
}

// Checks a row of the storms table, and that storm's rows in the table of gauges.
fn Printed.expect_storm(self, row: [Text], plot: [DrawnGauge]) {
  [storm, start, end, showers, rain_mm, top, ground_mm, share, delay, dripping, used] =
    row else panic("a storm has 11 cells")
  rain = @seconds_of(storm, plot[0].name)
  expect (top == "out of service") == @was_out(plot[0].name, start, end, gap)
  if top == "out of service" {
    expect (showers, rain_mm) == ("", "")
  } else {
    expect_rounded(rain_mm, F64(rain.size * plot[0].micrometers) / 1000.0, 3)
    starts_shower = List.filled_by(rain.size, i => i == 0 or rain[i] - rain[i - 1] > gap)
    expect showers == "{starts_shower.count(does => does)}"
  }

  for stamp in [start, end] {
    expect @clicks.any(click => click[2] == storm and click[1] == stamp)
  }

  readings = @gauges.filter(reading => reading[0] == storm)
  expect readings.map(reading => reading[1]) == plot[1..].map(gauge => gauge.name)
  var depths = List<F64>(), delays = List<F64>(), ends = List<F64>()
  for number, reading in readings {
    drips = @seconds_of(storm, reading[1])
    expect reading[3] == "{drips.size}"
    expect (reading[2] == "out of service") == @was_out(reading[1], start, end, gap)
    if reading[2] != "working" {
      expect reading[2] is "clogged" | "out of service"
        or (reading[2] == "silent" and drips.is_empty())
      expect (reading[4], reading[5]) == ("", "")
      continue
    }

    depths.push(F64(drips.size * plot[1 + number].micrometers) / 1000.0)
    delays.push(drips[0] - seconds_at(start))
    ends.push(drips[drips.size - 1])
    expect_rounded(reading[4], depths[depths.size - 1], 3)
    if top == "working" { expect_minutes(reading[5], delays[delays.size - 1]) }
  }

  // The gauges that show a delay are just those that the storm's own delay comes from.
  expect "{readings.count(reading => not reading[5].is_empty())}" == used

  if top is "clogged" | "out of service" or depths.is_empty() {
    expect [ground_mm, share, delay, dripping, used] == ["", "", "", "", "0"]
    return
  }

  expect (top, used) == ("working", "{depths.size}")
  mean = depths.sum() / F64(depths.size)
  expect_rounded(ground_mm, mean, 3)
  expect_rounded(share, 100_000.0 * mean / F64(rain.size * plot[0].micrometers), 1)
  delays.sort_by(wait => wait)
  expect_minutes(delay, (delays[delays.size / 2] + delays[(delays.size - 1) / 2]) / 2.0)
  ends.sort_by(at => at)
  expect_minutes(dripping, max(ends[ends.size - 1] - rain[rain.size - 1], 0.0))
}

// The totals are of the storms that show a share. Depths here are in millionths of a millimeter.
fn Printed.expect_totals(self, plot: [DrawnGauge]) {
  added = @storms.filter(row => not row[7].is_empty()).map(row => row[0])
  if added.is_empty() {
    expect @totals == [["0", "", "", ""]]
    return
  }

  var rain = 0, ground = 0
  for storm in added {
    working = plot[1..].filter(gauge => {
      @gauges.any(reading => reading[..3] == [storm, gauge.name, "working"])
    })

    caught = working.sum(gauge => @seconds_of(storm, gauge.name).size * gauge.micrometers * 1000)
    rain += @seconds_of(storm, plot[0].name).size * plot[0].micrometers * 1000
    ground += caught / working.size
  }

  [[storms, rain_mm, ground_mm, share]] = @totals else panic("the totals are one row of 4 cells")
  expect storms == "{added.size}"
  expect_rounded(rain_mm, F64(rain) / 1_000_000.0, 3)
  expect_rounded(ground_mm, F64(ground) / 1_000_000.0, 3)
  expect_rounded(share, 100.0 * F64(ground) / F64(rain), 1)
}

// Returns the rows of a section of the report, whose cells are two or more spaces apart.
fn Printed.section(self, title: Str) -> List<List<Text>> {
  text = @report.split_text("\n\n").first_where(part => part.starts_with(title)) else return []
  text.lines()[2..].map(line => {
    line.split_text("  ").map(cell => Text(cell.trim())).filter(cell => not cell.is_empty())
  })
}

fn Printed.expect_storm_sections(self, plot: [DrawnGauge]) {
  shown = @section("Storms")
  expect shown.size == @storms.size
  var uncounted = List<List<Text>>()
  for index, row in @storms {
    share = if row[7].is_empty() { "" } else { "{row[7]}%" }
    figures = [row[3], row[4], row[6], share, row[8], row[9]].map(
      cell => Text(if cell.is_empty() { "-" } else { cell })
    )
    expect_minutes(shown[index][2], seconds_at(row[2]) - seconds_at(row[1]))
    expect shown[index][..2] == row[..2]
    expect shown[index][3..] == figures + ["{row[10]}/{plot.size - 1}"]

    faults = @gauges
      .filter(reading => reading[0] == row[0] and reading[2] != "working")
      .map(reading => "{reading[1]} ({reading[2]})")
    if row[5] != "working" {
      uncounted.push([row[0], "all, since {plot[0].name} was {row[5]}"])
    } else if not faults.is_empty() {
      uncounted.push([row[0], faults.join(", ")])
    }
  }

  expect @section("Left out") == uncounted
}

// A gauge is called clogged in just the storms that are within the gap of a clog in the report,
// unless it's out of service.
fn Printed.expect_clog_section(self, plot: [DrawnGauge]) {
  clogs = @section("Clogged funnels")
  for row in @storms {
    near = clogs
      .filter(clog => {
        seconds_at(clog[1]) - seconds_at(row[2]) <= gap
          and seconds_at(row[1]) - seconds_at(clog[2]) <= gap
      })
      .map(clog => clog[0])
    expect (row[5] == "clogged") == (near.has(plot[0].name) and row[5] != "out of service")
    for reading in @gauges.filter(reading => reading[0] == row[0]) {
      expect (reading[2] == "clogged") == (near.has(reading[1]) and reading[2] != "out of service")
    }
  }

  for stray in @clicks.filter(click => click[2].is_empty() and click[3] != "out of service") {
    is_tick = clogs.any(clog => is_in_row(stray, clog))
    expect stray[3] == if is_tick { "clog" } else { "no rain" }
  }
}

// Whether a row of the report that begins with Gauge, From and To takes in this click.
fn is_in_row(click: [Text], row: [Text]) -> Bool {
  click[0] == row[0] and seconds_at(row[1]) <= seconds_at(click[1]) <= seconds_at(row[2])
}

fn Printed.expect_stray_section(self) {
  strays = @clicks.filter(click => click[2].is_empty())
  expect strays.map(stray => seconds_at(stray[1])).is_sorted()
  runs = @section("Stray clicks")
  for stray in strays {
    expect runs.count(run => is_in_row(stray, run) and run[4] == stray[3]) == 1
  }

  for run in runs {
    own = strays.filter(stray => is_in_row(stray, run) and run[4] == stray[3])
    expect run[1..4] == [own[0][1], own[own.size - 1][1], "{own.size}"]
  }

  counts = @report.lines()[0].words().filter_map(word => word.to_int())
  expect counts == [@clicks.size, @clicks.size - strays.size, @storms.size, strays.size]
}

// Returns the warning of clocks that these rows of the table of clicks call for, if any.
pub fn clocks_warning_for(clicks: [List<Text>], plot: [DrawnGauge]) -> Text {
  var named = List<Text>()
  for gauge in plot[1..] {
    own = clicks.filter(click => click[0] == gauge.name and click[3] != "out of service")
    lost = own.count(click => click[3] == "no rain")
    if lost >= 10 and 100 * lost > 5 * own.size {
      named.push("{gauge.name} ({lost} of {own.size})")
    }
  }

  if named.is_empty() { return "" }
  "canopy: warning: many clicks came with no rain, so check the clocks: {named.join(", ")}\n"
}

// Each storm in the table of storms is either in the totals or in this warning, and so is its rain.
fn Printed.omitted_storms_warning(self, plot: [DrawnGauge]) -> Text {
  missing = @storms.size - (@totals[0][0].to_int() else panic("the totals count their storms"))
  if missing == 0 { return "" }

  unknown = @storms.count(row => row[4].is_empty())
  top_clicks = @storms
    .filter(row => row[7].is_empty() and not row[4].is_empty())
    .sum(row => @seconds_of(row[0], plot[0].name).size)
  depth = (F64(top_clicks * plot[0].micrometers) / 1000.0).to_fixed(3)
  parts = ["{missing - unknown} with {depth} mm of rain", "{unknown} with unknown rain"]
  listed = parts.filter(part => not part.starts_with("0 ")).join(", ")
  "canopy: warning: the totals leave out {missing} storm{if missing > 1 { "s" } else { "" }}: {listed}\n"
}

// The warnings of copies and repeats are left aside, since the tables don't show those.
fn Printed.expect_warnings(self, plot: [DrawnGauge]) {
  of_clocks = clocks_warning_for(@clicks, plot)
  for output, stderr in @warnings {
    others = stderr.lines().filter(line => not line.contains("another")).map(line => "{line}\n")
    expected = if output is :totals { of_clocks + @omitted_storms_warning(plot) } else { of_clocks }
    expect others.join("") == expected
  }
}

// The output has to come from the default options.
fn Printed.expect_agreement(self, plot: [DrawnGauge]) {
  numbers = List.filled_by(@storms.size, index => "{index + 1}")
  expect @storms.map(row => row[0]) == numbers
  expect @clicks.all(click => numbers.has(click[2]) == click[3].is_empty())
  for click in @clicks {
    expect (click[3] == "out of service") == @was_out(click[0], click[1], click[1], 0.0)
  }

  expect @gauges.size == @storms.size * (plot.size - 1)
  for row in @storms { @expect_storm(row, plot) }
  @expect_totals(plot)
  @expect_storm_sections(plot)
  @expect_clog_section(plot)
  @expect_stray_section()
  @expect_warnings(plot)
}

test "the report and the four tables agree" (seed: Int) with scenarios {
  var rng = random.new(seed)
  record = drawn.draw(edit rng)
  printed_by(record.inputs(edit rng), log: []).expect_agreement(record.gauges)
}

test "the outputs agree with a log of outages, and each click still comes out once" (seed: Int)
    with scenarios {
  var rng = random.new(seed)
  record = drawn.draw(edit rng)
  var log = record.draw_log(edit rng)
  drawn.add_clutter(edit rng, edit log.lines)
  var inputs = record.inputs(edit rng)
  inputs.logs.push(drawn.file_of(edit rng, "outages.csv", log.lines))
  printed = printed_by(inputs, log.outages)
  printed.expect_agreement(record.gauges)
  expect printed.clicks.map(row => (row[0], row[1])).sorted() == record.clicks().sorted()
}

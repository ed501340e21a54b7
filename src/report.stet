// The report for people to read.
import unicode { Align }
import ./cells
import ./clicks { MarkedClick, State }
import ./input { TimeStyle }
import ./measure { Measurement }
import ./plot { GaugeId, Plot }
import ./spans { Span, Timeline }
import ./survey { Survey }

// A section with no rows is left out.
fn section(title: Str, columns: [(Str, Align)], rows: [List<Text>]) -> Text {
  if rows.is_empty() { return "" }
  var lines: List<List<Text>> = [columns.map(column => Text(column.0))]
  lines.extend(rows)
  "\n{title}\n{unicode.format_table(lines, columns.map(column => column.1))}"
}

fn storm_row(number: Int, storm: Measurement, style: TimeStyle) -> List<Text> {
  ground = storm.throughfall
  [
    "{number}",
    cells.moment(storm.span.start, style),
    cells.minutes(storm.span.end - storm.span.start),
    storm.showers.map(count => "{count}") else "-",
    storm.rain_mm.map(cells.millimeters) else "-",
    ground.map(found => cells.millimeters(found.mm)) else "-",
    ground.map(found => "{found.share}%") else "-",
    ground.map(found => cells.minutes(found.delay)) else "-",
    ground.map(found => cells.minutes(found.dripping)) else "-",
    "{ground?.gauges else 0}/{storm.readings.size}",
  ]
}

fn storm_section(survey: Survey, style: TimeStyle) -> Text {
  var rows = List<List<Text>>()
  for index, storm in survey.measurements { rows.push(storm_row(index + 1, storm, style)) }
  section(
    "Storms (depths in mm, times in minutes)",
    [
      ("Storm", :right),
      ("Start", :left),
      ("Length", :right),
      ("Showers", :right),
      ("Rain", :right),
      ("Ground", :right),
      ("Share", :right),
      ("Delay", :right),
      ("Dripping", :right),
      ("Gauges", :right),
    ],
    rows,
  )
}

// Returns none if every gauge was counted.
fn uncounted_gauges(storm: Measurement, plot: Plot) -> Text? {
  if storm.top is not :working { return "all, since {plot.top.name} was {storm.top.label}" }
  var gauges = List<Text>()
  for number, reading in storm.readings {
    if reading.status is not :working {
      gauges.push("{plot.ground[number].name} ({reading.status.label})")
    }
  }

  if gauges.is_empty() { none } else { gauges.join(", ") }
}

fn uncounted_section(survey: Survey) -> Text {
  var rows = List<List<Text>>()
  for index, storm in survey.measurements {
    if uncounted_gauges(storm, survey.plot) is some(gauges) { rows.push(["{index + 1}", gauges]) }
  }

  section("Left out of the averages", [("Storm", :right), ("Gauges", :left)], rows)
}

fn clog_rows(name: Str, blocked: Timeline, style: TimeStyle) -> List<List<Text>> {
  blocked.spans.map(span => [name, cells.moment(span.start, style), cells.moment(span.end, style)])
}

fn clog_section(survey: Survey, style: TimeStyle) -> Text {
  var rows = clog_rows(survey.plot.top.name, survey.clogs.top, style)
  for number, blocked in survey.clogs.ground {
    rows.append(clog_rows(survey.plot.ground[number].name, blocked, style))
  }

  section("Clogged funnels", [("Gauge", :left), ("From", :left), ("To", :left)], rows)
}

// Stray clicks of one gauge and cause, with no pause between them that would end a storm.
data StrayRun { gauge: GaugeId, state: State, span: Span, clicks: Size }

fn stray_runs(survey: Survey) -> List<StrayRun> {
  var runs = List<StrayRun>(), latest_run = Map<(GaugeId, State), Size>()
  for MarkedClick { time, gauge, state } in survey.division.strays {
    if latest_run.get((gauge, state)) is some(at) and time - runs[at].span.end <= survey.gap {
      runs[at].span.end = time
      runs[at].clicks += 1
    } else {
      latest_run[(gauge, state)] = runs.size
      runs.push(StrayRun { gauge, state, span: spans.instant(time), clicks: 1 })
    }
  }

  runs
}

fn stray_section(survey: Survey, style: TimeStyle) -> Text {
  var rows = List<List<Text>>()
  for run in stray_runs(survey) {
    rows.push([
      survey.plot.gauge(run.gauge).name,
      cells.moment(run.span.start, style),
      cells.moment(run.span.end, style),
      "{run.clicks}",
      cells.stray_cause(run.state),
    ])
  }

  section(
    "Stray clicks",
    [("Gauge", :left), ("From", :left), ("To", :left), ("Clicks", :right), ("Cause", :left)],
    rows,
  )
}

fn summary(survey: Survey) -> Text {
  in_storms = survey.division.storms.sum(storm => storm.clicks.size)
  strays = survey.division.strays.size
  clicks = (in_storms + strays).with_noun("click", "clicks")
  storm_count = survey.division.storms.size.with_noun("storm", "storms")
  "{clicks}: {in_storms.with_commas()} in {storm_count}, {strays.with_commas()} stray\n"
}

pub fn render(survey: Survey, style: TimeStyle) -> Text {
  summary(survey)
    + storm_section(survey, style)
    + uncounted_section(survey)
    + clog_section(survey, style)
    + stray_section(survey, style)
}

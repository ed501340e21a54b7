// The results as CSV, for further analysis. A figure that's unknown is an empty cell.
import csv
import ./cells
import ./clicks { MarkedClick }
import ./input { TimeStyle }
import ./survey { Survey }
import ./totals

pub type Table = storms | gauges | clicks | totals

fn write_storms(edit out: csv.Writer, survey: Survey, style: TimeStyle) {
  out.write_row([
    "storm", "start", "end", "showers", "rain_mm", "top_gauge", "ground_mm", "share_percent",
    "delay_min", "dripping_min", "gauges_used",
  ])

  for index, storm in survey.measurements {
    ground = storm.throughfall
    out.write_row([
      "{index + 1}",
      cells.moment(storm.span.start, style),
      cells.moment(storm.span.end, style),
      storm.showers.map(count => "{count}") else "",
      storm.rain_mm.map(cells.millimeters) else "",
      storm.top.label,
      ground.map(found => cells.millimeters(found.mm)) else "",
      ground.map(found => "{found.share}") else "",
      ground.map(found => cells.minutes(found.delay)) else "",
      ground.map(found => cells.minutes(found.dripping)) else "",
      "{ground?.gauges else 0}",
    ])
  }
}

// A gauge that isn't working has no depth, so that nobody averages it by mistake later on.
fn write_gauges(edit out: csv.Writer, survey: Survey) {
  out.write_row(["storm", "gauge", "status", "clicks", "mm", "delay_min"])
  for index, storm in survey.measurements {
    for number, reading in storm.readings {
      out.write_row([
        "{index + 1}",
        survey.plot.ground[number].name,
        reading.status.label,
        "{reading.clicks}",
        if reading.status is :working { cells.millimeters(reading.mm) } else { "" },
        storm.delay_of(reading).map(cells.minutes) else "",
      ])
    }
  }
}

// Lists the clicks storm by storm, and then the strays.
fn write_clicks(edit out: csv.Writer, survey: Survey, style: TimeStyle) {
  out.write_row(["gauge", "time", "storm", "stray"])
  for index, storm in survey.division.storms {
    for MarkedClick { time, gauge, .. } in storm.clicks {
      out.write_row([survey.plot.gauge(gauge).name, cells.moment(time, style), "{index + 1}", ""])
    }
  }

  for MarkedClick { time, gauge, state } in survey.division.strays {
    out.write_row([
      survey.plot.gauge(gauge).name,
      cells.moment(time, style),
      "",
      cells.stray_cause(state),
    ])
  }
}

fn write_totals(edit out: csv.Writer, survey: Survey) {
  out.write_row(["storms", "rain_mm", "ground_mm", "share_percent"])
  found = totals.add_up(survey.measurements)
  out.write_row([
    "{found?.storms else 0}",
    found.map(sums => cells.millimeters(sums.rain_mm)) else "",
    found.map(sums => cells.millimeters(sums.ground_mm)) else "",
    found.map(sums => "{sums.share}") else "",
  ])
}

pub fn render(survey: Survey, which: Table, style: TimeStyle) -> Text {
  var out = csv.Writer.for_programs(',', line_ending: :lf)
  match which {
    :storms => write_storms(edit out, survey, style)
    :gauges => write_gauges(edit out, survey)
    :clicks => write_clicks(edit out, survey, style)
    :totals => write_totals(edit out, survey)
  }

  out.take_text()
}

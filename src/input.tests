import ./helpers { minute, outage }

fn plot_of(rows: Str) -> Plot { read_plot("gauge,position,mm_per_tip\n{rows}") }

fn logbook_of(rows: Str) -> Logbook {
  var logbook = Logbook {}
  logbook.add_file("gauge,time\n{rows}", plot_of("T,above,0.2\nA,below,0.2\nB,below,0.2"))
  logbook
}

test "columns are found by name, in a file as a spreadsheet saves it" {
  text = "\u{feff}MM_per_tip, Gauge,note,Position\r\n0.254,\"Oak, north\",,Below\r\n\r\n.2, T ,x,above\r\n"
  expect read_plot(text) == Plot {
    top: Gauge { name: "T", mm_per_tip: 0.2 },
    ground: [Gauge { name: "Oak, north", mm_per_tip: 0.254 }],
  }
}

table BadGauges | rows: Str                  | message: Str {
  no_top        | "A,below,0.2"              | "no gauge is above the canopy"
  two_tops      | "T,above,0.2\nU,above,0.2" | "line 3: only one gauge can be above the canopy"
  repeated      | "T,above,0.2\nT,below,0.2" | "line 3: gauge \"T\" is listed twice"
  unnamed       | " ,above,0.2"              | "line 2: the gauge has no name"
  position      | "T,beside,0.2"             | "line 2: the position must be above or below"
}

test "a bad list of gauges is refused" {
  bad = each(BadGauges.all)
  expect plot_of(bad.rows) fails InputError { message: bad.message }
}

test "a bucket's size is checked" {
  size = each("0", "-0.2", "0.0009", "100.1", "0.2000001", "", "wide", "99999999999999999999")
  expect plot_of("T,above,{size}") fails InputError {
    message: "line 2: mm_per_tip must be from 0.001 to 100, with at most 6 decimals",
  }
}

expect read_plot("") fails InputError { message: "the header has no column named gauge" }

test "a heading that's repeated is refused, since either column could be meant" {
  expect read_plot(
    "gauge,position,mm_per_tip,{each("gauge", " Gauge")}\nT,above,0.2,U"
  ) fails InputError { .. }
}

test "a line of spaces, spaces around quotes, and repeated extra columns are ignored" {
  text = each(
    " \ngauge,position,mm_per_tip\n\t \r\nT,above,0.2\n  ",
    "gauge, \"position\", mm_per_tip\n\"T\" , \"above\", 0.2",
    "gauge,flag,position,flag,mm_per_tip,Flag\nT,,above,,0.2,",
  )
  expect read_plot(text) == plot_of("T,above,0.2")
}

test "a quote that runs past its line is refused in a header, and in what looks like a blank line" {
  text = each(
    "gauge,position,\"mm_per_tip\n\"\nT,above,0.2",
    "\"\n\"\ngauge,position,mm_per_tip\nT,above,0.2",
  )
  expect read_plot(text) fails InputError { message: "line 1: a quote isn't closed on its line" }
}

test "every row is a click, even if it repeats another" {
  expect logbook_of("B,1970-01-01 00:07\nT,1970-01-01T00:02:00\nB,1970-01-01 00:07:00") == Logbook {
    files: [
      [
        Click { time: minute(7), gauge: :ground(1) },
        Click { time: minute(2), gauge: :top },
        Click { time: minute(7), gauge: :ground(1) },
      ],
    ],
    style: :plain,
  }
}

test "offsets and fractions of a second are understood" {
  expect logbook_of("T,1970-01-01T02:01:00.5+02:00")
    == Logbook { files: [[Click { time: minute(1) + 500ms, gauge: :top }]], style: :zoned }
}

table BadClicks | rows: Str                                    | message: Str {
  unknown       | "t,2026-06-01 10:00"                         | "line 2: gauge \"t\" isn't in the list of gauges"
  no_such_day   | "T,2026-02-30 10:00"                         | "line 2: \"2026-02-30 10:00\" isn't a time such as 2026-06-01 14:05:30"
  date_only     | "\nT,2026-06-01"                             | "line 3: \"2026-06-01\" isn't a time such as 2026-06-01 14:05:30"
  mixed         | "T,2026-06-01 10:00\nA,2026-06-01T10:00:00Z" | "line 3: times with and without an offset from UTC can't be mixed"
  open_quote    | "T,\"2026"                                   | "line 2: a quote isn't closed on its line"
}

test "a bad click is refused" {
  bad = each(BadClicks.all)
  expect logbook_of(bad.rows) fails InputError { message: bad.message }
}

// The plot has a gauge that's named *.
fn outages_of(rows: Str) -> List<Outage> {
  var logbook = Logbook {}
  logbook.add_outages("gauge,from,to\n{rows}", plot_of("T,above,0.2\nA,below,0.2\n*,below,0.2"))
  logbook.outages
}

expect outages_of("") == []

test "an outage is of one gauge, or of every gauge for a star, and may last only an instant" {
  times = "1970-01-01 00:05,1970-01-01T00:09:00"
  expect outages_of("A,{times}\n \"*\" ,{times}\nT,1970-01-01 00:01,1970-01-01 00:01")
    == [outage(:ground(0), 5, 9), outage(none, 5, 9), outage(:top, 1, 1)]
}

test "an empty end is open, and takes in the earliest or the latest time that can be written" {
  [early, late, always] = outages_of(
    "A,,0000-01-01T00:00:00Z\nA,9999-12-31T23:59:59.999999Z, \nA,,"
  ) else panic("there are three rows")
  expect early.span.start < early.span.end and late.span.start < late.span.end
  expect always.span == Span { start: early.span.start, end: late.span.end }
}

table BadOutages | rows: Str                                 | message: Str {
  unknown        | "a,,"                                     | "line 2: gauge \"a\" isn't in the list of gauges"
  unnamed        | ",,"                                      | "line 2: gauge \"\" isn't in the list of gauges"
  bad_from       | "A,2026-06-01,"                           | "line 2: \"2026-06-01\" isn't a time such as 2026-06-01 14:05:30"
  bad_to         | "A,,\n*,,never"                           | "line 3: \"never\" isn't a time such as 2026-06-01 14:05:30"
  backwards      | "A,2026-06-01 10:00,2026-06-01 09:59:59"  | "line 2: \"to\" is before \"from\""
  mixed_row      | "A,2026-06-01 10:00,2026-06-01T09:00:00Z" | "line 2: times with and without an offset from UTC can't be mixed"
  mixed_rows     | "A,,2026-06-01T10:00:00Z\nT,2026-06-01 10:00," | "line 3: times with and without an offset from UTC can't be mixed"
  short          | "A,2026-06-01 10:00"                      | "line 2: a row has a different number of cells than the header"
  open_quote     | "A,,\"\nT,,\""                            | "line 2: a quote isn't closed on its line"
}

test "a bad outage is refused" {
  bad = each(BadOutages.all)
  expect outages_of(bad.rows) fails InputError { message: bad.message }
}

// Reads the CSV files: the list of gauges, their clicks, and the log of their outages.
import csv
import time
import ./clicks { Click }
import ./outages { Outage }
import ./plot { Gauge, GaugeId, Millimeters, Plot, TipSize }
import ./spans { Span }

// What's wrong with a file, in words for the user.
pub data InputError { message: Text }

fn error_at(line: Int, message: Str) -> InputError {
  InputError { message: "line {line}: {message}" }
}

// CSV lets a quoted cell run over several lines, but then two ditto marks would swallow the rows
// between them.
fn open_quote_at(line: Int) -> InputError { error_at(line, "a quote isn't closed on its line") }

// Strict CSV allows no spaces outside a cell's quotes. Dropping them is slow, and most loggers
// write no quotes.
fn to_strict(text: Str) -> Text {
  if not text.has('"') { return text }
  csv.repair(text, ',', csv.Leniency { trim_around_quotes: true })
}

fn is_blank(row: [Text]) -> Bool { row.size == 1 and row[0].is_blank() }

spec fn is_one_line(row: [Text]) -> Bool {
  every cell in row {
    every byte in cell.bytes { byte != '\n' }
  }
}

// Moves to the next row that isn't a blank line, and returns false at the end of the file.
fn advance(edit reader: csv.Reader) -> Bool {
  // No other row is passed over, and one that isn't valid CSV isn't taken for the end.
  claim before csv.Reader.next(current) { csv.Reader.next never called or is_blank(current.row) }
  claim if succeeds {
    csv.Reader.next never failed and last csv.Reader.next returned result
  }

  // No row, whether it's used or passed over, has other lines hidden in it.
  claim before csv.Reader.next(current) { csv.Reader.next never called or is_one_line(current.row) }
  claim if succeeds and result { is_one_line(reader.row) }

  loop {
    has_row = reader.next() catch e {
      // The reader only gets past a row's first line by following a quote.
      if e.kind is :unclosed_quote or e.line > reader.line { fail open_quote_at(reader.line) }
      fail error_at(e.line, "{e.kind.message()}")
    }

    if reader.row.any(cell => cell.has('\n')) { fail open_quote_at(reader.line) }
    if not has_row or not is_blank(reader.row) { return has_row }
  }
}

// A file's rows, which are read one at a time.
type Rows { reader: csv.Reader, headings: List<Text> }

fn Rows.new(text: Str) -> Rows {
  var reader = csv.reader(text, ',')
  headings = if advance(edit reader) {
    reader.row.map(cell => cell.trim().lower_ascii())
  } else {
    []
  }

  Rows { reader, headings }
}

type Column { position: Size }

// Columns that aren't asked for are ignored.
fn Rows.column(self, name: Str) -> Column {
  if @headings.count(heading => heading == name) > 1 {
    fail InputError { message: "the header has more than one column named {name}" }
  }

  position = @headings.find_where(heading => heading == name)
    else fail InputError { message: "the header has no column named {name}" }
  Column { position }
}

// Moves to the next row, and returns false at the end of the file.
fn Rows.next(edit self) -> Bool {
  claim if succeeds { advance.calls.size == 1 and advance returned result }

  has_row = advance(edit @reader)
  if has_row and @reader.row.size != @headings.size {
    fail @error("a row has a different number of cells than the header")
  }

  has_row
}

fn Rows.cell(self, column: Column) -> Str { @reader.row[column.position].trim() }

fn Rows.error(self, message: Str) -> InputError { error_at(@reader.line, message) }

fn parse_tip_size(text: Str) -> TipSize? { TipSize.of(try Millimeters.read(text)) }

pub fn read_plot(text: Str) -> Plot {
  // The file is read to its end, and each row is a gauge: the top one, or one of the ground's.
  claim if succeeds { Rows.next never failed and last Rows.next returned false }
  claim if succeeds { 1 + result.ground.size == Rows.next.calls.size - 1 }

  var top: Gauge? = none, ground = List<Gauge>(), names = Set<Text>()
  strict = to_strict(text)
  var rows = Rows(strict)
  name_column = rows.column("gauge")
  position_column = rows.column("position")
  tip_column = rows.column("mm_per_tip")
  while rows.next() {
    invariant ground.size + (if top is none { 0 } else { 1 }) == Rows.next.calls.size

    name = rows.cell(name_column)
    if name.is_empty() { fail rows.error("the gauge has no name") }
    if names.has(name) { fail rows.error("gauge \"{name}\" is listed twice") }
    names.add(name)

    mm_per_tip = parse_tip_size(rows.cell(tip_column))
      else fail rows.error("mm_per_tip must be from 0.001 to 100, with at most 6 decimals")
    match rows.cell(position_column).lower_ascii() {
      "above" if top is none => top = Gauge { name, mm_per_tip }
      "above" => fail rows.error("only one gauge can be above the canopy")
      "below" => ground.push(Gauge { name, mm_per_tip })
      else => fail rows.error("the position must be above or below")
    }
  }

  Plot { top: top else fail InputError { message: "no gauge is above the canopy" }, ground }
}

// Whether times give their offset from UTC, or are just what the loggers' clocks showed.
pub type TimeStyle = zoned | plain

// A plain time is held as if it were in UTC, and may leave out its seconds.
fn parse_time(text: Str) -> (Moment, TimeStyle)? {
  if time.parse(text) is some(moment) { return (moment, :zoned) }
  (try (time.parse("{text}Z") else time.parse("{text}:00Z")), :plain)
}

// `run_style` is that of the times that have been read so far, in any file.
fn Rows.time(self, column: Column, edit run_style: TimeStyle?) -> Moment {
  stamp = @cell(column)
  (moment, style) =
    parse_time(stamp) else fail @error("\"{stamp}\" isn't a time such as 2026-06-01 14:05:30")

  // A mix would shift some gauges against the others by an unknown number of hours.
  if run_style is some(earlier) and earlier != style {
    fail @error("times with and without an offset from UTC can't be mixed")
  }

  run_style = style
  moment
}

fn Rows.time_if_any(self, column: Column, edit run_style: TimeStyle?) -> Moment? {
  if @cell(column).is_empty() { none } else { @time(column, edit run_style) }
}

fn ids_by_name(plot: Plot) -> Map<Text, GaugeId> {
  var ids = Map<Text, GaugeId>()
  ids[plot.top.name] = :top
  for number, gauge in plot.ground { ids[gauge.name] = :ground(number) }
  ids
}

fn Rows.gauge(self, column: Column, ids: Map<Text, GaugeId>) -> GaugeId {
  name = @cell(column)
  ids.get(name) else fail @error("gauge \"{name}\" isn't in the list of gauges")
}

// The clicks of each file, and the outages, as they were read. There's no style until there's a
// time.
pub data Logbook {
  files: List<List<Click>> = [],
  outages: List<Outage> = [],
  style: TimeStyle? = none,
}

pub fn Logbook.add_file(edit self, text: Str, plot: Plot) {
  // The file is read to its end, and each row is one click of a file that follows the others.
  claim if succeeds { Rows.next never failed and last Rows.next returned false }
  claim if succeeds {
    @files.size == old @files.size + 1 and @files[old @files.size].size == Rows.next.calls.size - 1
  }

  claim (old @files).is_prefix_of(@files)

  ids = ids_by_name(plot)
  strict = to_strict(text)
  var rows = Rows(strict), clicks = List<Click>()
  gauge_column = rows.column("gauge")
  time_column = rows.column("time")
  while rows.next() {
    invariant clicks.size == Rows.next.calls.size

    gauge = rows.gauge(gauge_column, ids)
    clicks.push(Click { time: rows.time(time_column, edit @style), gauge })
  }

  @files.push(clicks)
}

pub fn Logbook.add_outages(edit self, text: Str, plot: Plot) {
  // The file is read to its end, and each row is one outage that follows the others.
  claim if succeeds { Rows.next never failed and last Rows.next returned false }
  claim if succeeds {
    @outages.size == old @outages.size + Rows.next.calls.size - 1
  }

  claim (old @outages).is_prefix_of(@outages)

  ids = ids_by_name(plot)
  strict = to_strict(text)
  var rows = Rows(strict), log = List<Outage>()
  gauge_column = rows.column("gauge")
  from_column = rows.column("from")
  to_column = rows.column("to")
  while rows.next() {
    invariant log.size == Rows.next.calls.size

    gauge: GaugeId? = if rows.cell(gauge_column) == "*" {
      none
    } else {
      rows.gauge(gauge_column, ids)
    }

    start = rows.time_if_any(from_column, edit @style) else outages.beginning
    end = rows.time_if_any(to_column, edit @style) else outages.ever_after
    if end < start { fail rows.error("\"to\" is before \"from\"") }
    log.push(Outage { gauge, span: Span { start, end } })
  }

  @outages.append(log)
}

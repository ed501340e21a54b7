// Reads the CSV files: the list of gauges, and their clicks.
import csv
import time
import ./plot { Gauge, Millimeters, Plot, TipSize }
import ./storms { Click, Source }

// What's wrong with a file, in words for the user.
pub data InputError { message: Text }

fn error_at(line: Int, message: Str) -> InputError {
  InputError { message: "line {line}: {message}" }
}

// Passes on each row's line number, and its cells in the named columns. Other columns are ignored.
fn each_row(text: Str, columns: [Str], handle: fn(Int, [Str]) fails InputError) {
  {
    var reader = csv.named_reader(text, ',')
    reader.rename_columns(name => name.trim().lower_ascii())
    positions = columns.map(column => {
      reader.names.find_where(name => name == column)
        else fail InputError { message: "the header has no column named {column}" }
    })

    while reader.next() {
      handle(reader.line, positions.map(at => reader.row[at].trim()))
    }
  } catch csv.ParseError(e) {
    fail error_at(e.line, "{e.kind.message()}")
  }
}

fn parse_tip_size(text: Str) -> TipSize? { TipSize.of(try Millimeters.read(text)) }

pub fn read_plot(text: Str) -> Plot {
  var top: Gauge? = none, ground = List<Gauge>(), names = Set<Text>()
  each_row(text, ["gauge", "position", "mm_per_tip"], (line, cells) => {
    name = cells[0]
    if name.is_empty() { fail error_at(line, "the gauge has no name") }
    if names.has(name) { fail error_at(line, "gauge \"{name}\" is listed twice") }
    names.add(name)

    mm_per_tip = parse_tip_size(cells[2])
      else fail error_at(line, "mm_per_tip must be from 0.001 to 100, with at most 6 decimals")
    match cells[1].lower_ascii() {
      "above" if top is none => top = Gauge { name, mm_per_tip }
      "above" => fail error_at(line, "only one gauge can be above the canopy")
      "below" => ground.push(Gauge { name, mm_per_tip })
      else => fail error_at(line, "the position must be above or below")
    }
  })

  Plot { top: top else fail InputError { message: "no gauge is above the canopy" }, ground }
}

// Whether times give their offset from UTC, or are just what the loggers' clocks showed.
pub type TimeStyle = zoned | plain

// A plain time is held as if it were in UTC, and may leave out its seconds.
fn parse_time(text: Str) -> (Moment, TimeStyle)? {
  if time.parse(text) is some(moment) { return (moment, :zoned) }
  (try (time.parse("{text}Z") else time.parse("{text}:00Z")), :plain)
}

// The clicks of all the files, as they were read. There's no style until there's a click.
pub data Logbook { clicks: List<Click> = [], style: TimeStyle? = none }

pub fn Logbook.add_file(edit self, text: Str, plot: Plot) {
  var sources = Map<Text, Source>()
  sources[plot.top.name] = :top
  for number, gauge in plot.ground { sources[gauge.name] = :ground(number) }

  each_row(text, ["gauge", "time"], (line, cells) => {
    source = sources.get(cells[0])
      else fail error_at(line, "gauge \"{cells[0]}\" isn't in the list of gauges")
    (moment, style) = parse_time(cells[1])
      else fail error_at(line, "\"{cells[1]}\" isn't a time such as 2026-06-01 14:05:30")

    // A mix would shift some gauges against the others by an unknown number of hours.
    if @style is some(earlier) and earlier != style {
      fail error_at(line, "times with and without an offset from UTC can't be mixed")
    }

    @style = style
    @clicks.push(Click { time: moment, source })
  })
}

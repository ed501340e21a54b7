// Draws sets of input files for the other tests here, with what each row should come out as.
import random
import ../main { File, Inputs, Output }

// The top gauge is first. Some names need quotes, and some differ only in case.
const names: List<Text> = ["top", "a", "A", "b, \"old\"", "=\u{e5}sp 2"]

pub data DrawnGauge { name: Text, micrometers: Int }

pub data DrawnFile {
  name: Text,
  lines: List<Text>,     // beginning with the header
  bad_rows: List<Text>,  // rows that couldn't be read, if they were added
}

pub data Drawn {
  gauges: List<DrawnGauge>,    // the top one, and then the others in the order of their file
  files: List<DrawnFile>,      // the list of gauges, and then two files of clicks
  logged: List<List<Logged>>,  // the rows of each file of clicks
  is_zoned: Bool,
}

// A row's gauge and time, as the output should have them.
pub type Logged = (Text, Text)

// For each gauge and instant, there are as many clicks as the most rows that any one file has.
pub fn Drawn.clicks(self) -> List<Logged> {
  Set.of(@logged.flat_map(rows => copy rows)).keys().flat_map(click => {
    most = @logged.map(rows => rows.count(row => row == click)).max() else panic("there are files")
    List.filled(most, click)
  })
}

fn pick<T: Copy>(edit rng: random.Rng, choices: [T]) -> T { choices[rng.below(choices.size)] }

pub fn pick_output(edit rng: random.Rng) -> Output { pick(edit rng, Output.all) }

// The file has either line ending, which its last line may lack.
pub fn file_of(edit rng: random.Rng, name: Str, lines: [Text]) -> File {
  ending = if rng.below(2) == 0 { "\n" } else { "\r\n" }
  File(name, lines.join(ending) + if rng.below(2) == 0 { ending } else { "" })
}

pub fn Drawn.inputs(self, edit rng: random.Rng) -> Inputs {
  files = @files.map(file => file_of(edit rng, file.name, file.lines))
  Inputs { gauges: files[0], clicks: files[1..] }
}

// Returns the header and some of the rows of one file of clicks.
pub fn Drawn.draw_part(self, edit rng: random.Rng) -> List<Text> {
  var part = copy pick(edit rng, @files[1..]).lines
  for _ in 0..rng.below(part.size) { _ = part.swap_remove(1 + rng.below(part.size - 1)) }
  part
}

fn spaces(edit rng: random.Rng) -> Text { pick<Text>(edit rng, ["", "", "", " ", " \t "]) }

fn padded(edit rng: random.Rng, text: Str) -> Text { spaces(edit rng) + text + spaces(edit rng) }

// Writes a cell in any of the ways that mean the same.
fn cell(edit rng: random.Rng, text: Str) -> Text {
  inside = padded(edit rng, text)
  if text.has(',') or rng.below(4) == 0 {
    padded(edit rng, "\"" + inside.replace("\"", "\"\"") + "\"")
  } else {
    inside
  }
}

// Adds what a reader has to ignore: blank lines, and columns whose headings may repeat.
pub fn add_clutter(edit rng: random.Rng, edit lines: List<Text>) {
  for _ in 0..rng.below(4) {
    is_first = rng.below(2) == 0
    for edit line in lines {
      if line.is_empty() { continue }
      word = pick<Text>(edit rng, ["", "note", "Note", "wet, \"cold\""])
      extra = cell(edit rng, word)
      line = if is_first { "{extra},{line}" } else { "{line},{extra}" }
    }
  }

  for _ in 0..rng.below(4) { lines.insert(rng.below(lines.size + 1), spaces(edit rng)) }
}

// Adds a row that can't be read, and returns its line's number.
pub fn add_bad_row(edit rng: random.Rng, edit file: DrawnFile) -> Int {
  at = 1 + rng.below(file.lines.size)
  file.lines.insert(at, pick(edit rng, file.bad_rows))
  at + 1
}

// Leaves a quote open in a line of the file, and returns that line's number. It may be in a new
// first or last column, or alone in its line. Later lines may close it, well or badly, or open
// their own.
pub fn add_open_quote(edit rng: random.Rng, edit lines: List<Text>) -> Int {
  (open_at, is_first) = (rng.below(lines.size), rng.below(2) == 0)
  for at, edit line in lines {
    note = if at < open_at {
      ""
    } else if at == open_at {
      pick<Text>(edit rng, [`"`, `"`, `"wet, cold`, `"8"" funnel`, `"""`])
    } else {
      pick<Text>(edit rng, ["", "", "", "", `"`, `"`, `and windy"`, `""`, `"x"`])
    }

    extra = padded(edit rng, note)
    if line.is_blank() {
      line = extra
    } else if is_first and not (at == open_at and line.has('"')) {  // That quote would close it.
      line = "{extra},{line}"
    } else {
      line = "{line},{extra}"
    }
  }

  open_at + 1
}

// Writes milliseconds since the start of June 1. They may run from May 31 to June 30.
fn clock(ms: Int, separator: Str) -> Text {
  (day, second) = (ms.floor_div(86_400_000), ms.floor_mod(86_400_000) / 1000)
  date = if day < 0 { "2026-05-31" } else { "2026-06-{(day + 1).zero_pad(2)}" }
  parts = [second / 3600, second / 60 % 60, second % 60].map(part => part.zero_pad(2))
  fraction = if ms.floor_mod(1000) == 500 { ".5" } else { "" }
  "{date}{separator}{parts.join(":")}{fraction}"
}

// Returns a time as a logger might write it, and as the output should.
fn stamp(edit rng: random.Rng, ms: Int, is_zoned: Bool) -> (Text, Text) {
  separator = if rng.below(2) == 0 { "T" } else { " " }
  if is_zoned {
    offsets: List<(Int, Text)> = [(0, "Z"), (120, "+02:00"), (-210, "-03:30")]
    (minutes, offset) = pick(edit rng, offsets)
    return (clock(ms + minutes * 60_000, separator) + offset, clock(ms, "T") + "Z")
  }

  written = clock(ms, separator)
  has_no_seconds = ms % 60_000 == 0 and rng.below(2) == 0
  (if has_no_seconds { written.trim_suffix(":00") } else { written }, clock(ms, " "))
}

fn gauge_file(edit rng: random.Rng, gauges: [DrawnGauge]) -> DrawnFile {
  var lines = List<Text>()
  for gauge in gauges[1..] {
    lines.push("{cell(edit rng, gauge.name)},below,0.{gauge.micrometers.zero_pad(3)}")
  }

  lines.insert(rng.below(lines.size + 1), "top,above,0.{gauges[0].micrometers.zero_pad(3)}")
  lines.insert(0, "gauge,position,mm_per_tip")
  DrawnFile {
    name: "gauges.csv",
    lines,
    bad_rows: [
      "elm,below", "elm,below,0.2,", "elm,below,", "elm,,0.2", ",below,0.2", "e\"lm,below,0.2",
      " ,",
    ],
  }
}

const gauge_first = DrawnFile {
  name: "first.csv",
  lines: ["gauge,time"],
  bad_rows: [
    "top",
    "top,",
    ",",
    "elm,2026-06-01 10:00",
    "top,2026-06-31 10:00",
    "top,2026-06-01 10",
    "top,2026-06-01 10:00,",
    "#top,2026-06-01 10:00",
    "gauge,time",
    "\"top\"x,2026-06-01 10:00",
  ],
}

const time_first = DrawnFile {
  name: "second.csv",
  lines: ["Time,note,Gauge"],
  bad_rows: [
    "2026-06-01 10:00,top",
    "2026-06-01 10:00,,Top",
    "2026-06-01 24:00,,top",
    ",,",
    "\u{0}",
  ],
}

// The clicks come in even runs, so that there are clogs and repeats as well as storms and strays.
// Some are in both files, and may be written differently in each.
pub fn draw(edit rng: random.Rng) -> Drawn {
  var gauges = List<DrawnGauge>()
  for name in names[..1 + rng.below(names.size)] {
    gauges.push(DrawnGauge { name, micrometers: pick(edit rng, [100, 200, 200, 254]) })
  }

  is_zoned = rng.below(2) == 0
  var clicks = List<(Text, Int)>()
  for _ in 0..rng.below(12) {
    name = gauges[max(rng.below(gauges.size + 1) - 1, 0)].name
    start = rng.below(900) * 60_000 + pick(edit rng, [0, 0, 7000, 59_500])
    pause = rng.below(25) * 60_000
    for i in 0..1 + rng.below(pick(edit rng, [3, 20])) { clicks.push((name, start + i * pause)) }
  }

  rng.shuffle(edit clicks)
  var files: List<DrawnFile> = [gauge_file(edit rng, gauges), gauge_first, time_first]
  var logged = List.filled(2, List<Logged>())
  percent_in_both = pick(edit rng, [0, 20, 90])
  for (name, ms) in clicks {
    (own_file, is_in_both) = (rng.below(2), rng.below(100) < percent_in_both)
    for file in 0..2 {
      if file != own_file and not is_in_both { continue }
      (written, printed) = stamp(edit rng, ms, is_zoned)
      (gauge, time) = (cell(edit rng, name), cell(edit rng, written))
      files[1 + file].lines.push(if file == 0 { "{gauge},{time}" } else { "{time},,{gauge}" })
      logged[file].push((name, printed))
    }

    if rng.below(20) == 0 { files[1 + rng.below(2)].lines.push("") }
  }

  Drawn { gauges, files, logged, is_zoned }
}

// Its ends are written as the output would have them, and an open one is empty.
pub data DrawnOutage { gauge: Text, from: Text, to: Text }

pub data DrawnLog {
  lines: List<Text>,
  outages: List<DrawnOutage>,
  pours: List<Text>,  // the lines of a file whose clicks all came during these outages
}

pub fn Drawn.draw_log(self, edit rng: random.Rng) -> DrawnLog {
  var log = DrawnLog { lines: ["To,gauge,from"], outages: [], pours: ["gauge,time"] }
  for _ in 0..1 + rng.below(4) {
    name = pick(edit rng, @gauges).name
    gauge: Text = if rng.below(5) == 0 { "*" } else { name }
    (start, minutes) = (rng.below(1200) * 60_000, rng.below(pick(edit rng, [1, 30, 300])))
    var ends = List<(Text, Text)>()
    for ms in [start, start + minutes * 60_000] {
      ends.push(if rng.below(8) == 0 { ("", "") } else { stamp(edit rng, ms, @is_zoned) })
    }

    log.lines.push([ends[1].0, gauge, ends[0].0].map(text => cell(edit rng, text)).join(","))
    log.outages.push(DrawnOutage { gauge, from: ends[0].1, to: ends[1].1 })

    // The pours repeat, or tick evenly as a clog does.
    pause = rng.below(20)
    for i in 0..rng.below(20) {
      (written, _) = stamp(edit rng, start + min(i * pause, minutes) * 60_000, @is_zoned)
      log.pours.push("{cell(edit rng, name)},{written}")
    }
  }

  log
}

// Runs the real main on a simulated machine. The tests that do so are in end_to_end/, by subject.
import csv
import random
import server/scenarios { CommandResult, run_command, start_command, write_file }
import ./agreement { Printed }
import ./drawn

const forest_gauges = "gauge,position,mm_per_tip\ntower,above,0.2\noak,below,0.2\nfir,below,0.1\n"

// Returns rows for a gauge's clicks on a day in June, at times such as "10:00 10:05".
pub fn rows(gauge: Str, times: Str, day: Int = 1) -> Text {
  times.words().map(at => "{gauge},2026-06-{day.zero_pad(2)} {at}\n").join("")
}

// The same, at these minutes from the start of June 1. `seconds` may be a text such as ":30".
pub fn rows_at(gauge: Str, minutes: [Int], seconds: Str = "") -> Text {
  minutes
    .map(at => {
      clock = "{(at / 60 % 24).zero_pad(2)}:{(at % 60).zero_pad(2)}{seconds}"
      rows(gauge, clock, day: 1 + at / 1440)
    })
    .join("")
}

pub data File { name: Text, contents: List<u8> }

pub fn File.new(name: Str, contents: [u8]) -> File { File { name, contents } }

// Lists the gauge top, and then a, b and c below it, or as many of those as are given a bucket.
pub fn gauge_file(ground: [Str], top: Str = "0.2") -> File {
  var text = "gauge,position,mm_per_tip\ntop,above,{top}\n"
  for number, bucket in ground { text.add("{["a", "b", "c"][number]},below,{bucket}\n") }
  File("gauges.csv", text)
}

pub const one_below = gauge_file(["0.2"])
pub const two_below = gauge_file(["0.2", "0.2"])
pub const three_below = gauge_file(["0.2", "0.2", "0.2"])
pub const unequal_buckets = gauge_file(["0.2", "0.1"])

pub fn click_file(clicks: Str, name: Str = "clicks.csv") -> File {
  File(name, "gauge,time\n{clicks}")
}

pub fn log_file(outages: Str, name: Str = "outages.csv") -> File {
  File(name, "gauge,from,to\n{outages}")
}

// The files that a command line names, in its order. A file that's listed twice is named twice.
pub data Inputs { gauges: File = two_below, clicks: List<File>, logs: List<File> = [] }

// Most tests have one file of clicks and at most one log, and give just the rows of those.
pub fn Inputs.new(clicks: Str, gauges: File = two_below, log: Str? = none) -> Inputs {
  logs: List<File> = if log is some(outages) { [log_file(outages)] } else { [] }
  Inputs { gauges, clicks: [click_file(clicks)], logs }
}

// Gives the scene a new machine that has the files, and the arguments that name them.
pub fn Inputs.on_machine(self, scene: fn(Str)) {
  operands = [@gauges] + @clicks
  arguments = operands.map(file => file.name) + @logs.map(log => "--outages {log.name}")
  files = operands + @logs
  disk = files.map(file => (file.name[..], file.contents[..]))
  scenarios.run(main, autostart: false, files: disk, () => scene(arguments.join(" ")))
}

// Runs the command on the files, with any other arguments after them.
pub fn Inputs.run(self, options: Str = "") -> CommandResult {
  var outcome = CommandResult {}
  @on_machine(arguments => { outcome = run_command("{arguments} {options}") })
  outcome
}

pub table Output | option: Str {
  report         | ""
  storms         | "--csv storms"
  gauges         | "--csv gauges"
  clicks         | "--csv clicks"
  totals         | "--csv totals"
}

// Returns the rows of the table that a run printed, without its header.
pub fn table_rows(outcome: CommandResult) -> List<List<Text>> {
  expect outcome.exit_code == 0
  copy csv.rows(outcome.stdout, ',')[1..]
}

// What a run with `--csv storms` gives, if the table has these rows.
pub fn storms_table(storms: [Str], stderr: Str = "") -> CommandResult {
  header = "storm,start,end,showers,rain_mm,top_gauge,ground_mm,share_percent,delay_min,dripping_min,gauges_used"
  CommandResult { stdout: "{header}\n{storms.join("\n")}\n", stderr }
}

pub fn totals_table(row: Str, stderr: Str = "") -> CommandResult {
  CommandResult { stdout: "storms,rain_mm,ground_mm,share_percent\n{row}\n", stderr }
}

pub fn copies_warning(copies: Str) -> Text {
  "canopy: warning: the files overlap: left out {copies} of what another file has\n"
}

pub fn repeats_warning(clicks: Str) -> Text {
  "canopy: warning: counted {clicks} with the same gauge and time as another\n"
}

pub fn clocks_warning(suspects: Str) -> Text {
  "canopy: warning: many clicks came with no rain, so check the clocks: {suspects}\n"
}

pub fn omitted_storms_warning(storms: Str) -> Text {
  "canopy: warning: the totals leave out {storms}\n"
}

// What a run gives if it stops with this message.
pub fn refusal(exit_code: u8, message: Str) -> CommandResult {
  CommandResult { exit_code, stderr: "canopy: {message}\n" }
}

pub fn open_quote_refusal(file: Str, line: Int) -> CommandResult {
  refusal(1, "{file}: line {line}: a quote isn't closed on its line")
}

// Runs a test's commands on a machine that has the files gauges, above and below.
fn with_tool(scene: fn()) {
  above = "gauge,time\n" + rows("tower", "06:00 06:04 06:05 06:11 09:00 15:00 15:03 23:00")
  below = "gauge,time\n"
    + rows("oak", "01:00 02:30 06:08 06:20 07:30 09:12 15:10 20:00")
    + rows("fir", "01:10 06:12 06:19 06:45 09:40")
  files = [("gauges", forest_gauges), ("above", above[..]), ("below", below[..])]
  scenarios.run(main, autostart: false, files: files.map(x => (x.0, x.1.bytes)), scene)
}

// Saves the files as 0, 1, 2 and so on, with either line ending, which the last line may lack.
fn write_drawn(edit rng: random.Rng, files: [List<Text>]) {
  for number, lines in files {
    ending = if rng.below(2) == 0 { "\n" } else { "\r\n" }
    write_file("./{number}", lines.join(ending) + if rng.below(2) == 0 { ending } else { "" })
  }
}

fn table_of(which: Str, arguments: Str = "0 1 2") -> List<List<Text>> {
  table_rows(run_command("{arguments} --csv {which}"))
}

test "each click comes out once, with its own gauge and time" (seed: Int) with scenarios {
  var rng = random.new(seed)
  var input = drawn.draw(edit rng)
  for edit lines in input.files { drawn.add_clutter(edit rng, edit lines) }
  with_tool(() => {
    write_drawn(edit rng, input.files)
    expect table_of("clicks").map(row => (row[0], row[1])).sorted() == input.clicks().sorted()
  })
}

test "the warnings count the copies, and the repeats that remain" (seed: Int) with scenarios {
  var rng = random.new(seed)
  input = drawn.draw(edit rng)
  clicks = input.clicks()
  copies = input.logged.sum(rows => rows.size) - clicks.size
  repeats = clicks.size - Set.of(clicks).size
  var expected = ""
  if copies > 0 {
    expected += copies_warning(copies.with_noun("copy", "copies"))
  }

  if repeats > 0 {
    expected += repeats_warning(repeats.with_noun("click", "clicks"))
  }

  with_tool(() => {
    write_drawn(edit rng, input.files)
    expect run_command("0 1 2").stderr
      == expected + agreement.clock_warning_for(table_of("clicks"), input.gauges)
  })
}

const outputs: List<Text> = ["", "--csv storms", "--csv gauges", "--csv clicks", "--csv totals"]

// Sorts each run of lines whose first time is the same, since rows that tie may come in any order.
fn with_ties_sorted(output: Str) -> List<Text> {
  lines = output.lines().map(line => Text(line))
  lines
    .chunks_by(line => line.cut_text("2026-").1.map(rest => Text(rest.first_bytes(14))))
    .flat_map(run => if run[0].contains("2026-") { run.sorted() } else { copy run })
}

test "files that are reordered, repeated or partly repeated change nothing" (seed: Int)
    with scenarios {
  var rng = random.new(seed)
  var files = drawn.draw(edit rng).files
  var names: List<Text> = ["1", "2"]
  for _ in 0..rng.below(4) {
    var part = copy files[1 + rng.below(2)]
    for _ in 0..rng.below(part.size) { _ = part.swap_remove(1 + rng.below(part.size - 1)) }
    names.push("{files.size}")
    files.push(part)
  }

  for _ in 0..rng.below(3) { names.push(names[rng.below(names.size)]) }
  rng.shuffle(edit names)
  option = outputs[rng.below(outputs.size)]
  with_tool(() => {
    write_drawn(edit rng, files)
    outcome = run_command("0 {names.join(" ")} {option}")
    expect outcome.exit_code == 0
    expect with_ties_sorted(outcome.stdout)
      == with_ties_sorted(run_command("0 1 2 {option}").stdout)
  })
}

fn printed_by(arguments: Str) -> Printed {
  outcomes = outputs.map(option => run_command("{arguments} {option}"))
  expect outcomes[0].exit_code == 0
  Printed {
    report: outcomes[0].stdout,
    storms: table_rows(outcomes[1]),
    gauges: table_rows(outcomes[2]),
    clicks: table_rows(outcomes[3]),
    totals: table_rows(outcomes[4]),
    warnings: outcomes.map(outcome => outcome.stderr),
  }
}

test "the report and the four tables agree" (seed: Int) with scenarios {
  var rng = random.new(seed)
  input = drawn.draw(edit rng)
  with_tool(() => {
    write_drawn(edit rng, input.files)
    printed_by("0 1 2").expect_agreement(input.gauges)
  })
}

test "they agree with a log of outages too, and each click still comes out once" (seed: Int)
    with scenarios {
  var rng = random.new(seed)
  input = drawn.draw(edit rng)
  var log = input.draw_log(edit rng)
  drawn.add_clutter(edit rng, edit log.lines)
  with_tool(() => {
    write_drawn(edit rng, input.files + [log.lines])
    printed = Printed { ..printed_by("0 1 2 --outages 3"), log: log.outages }
    printed.expect_agreement(input.gauges)
    expect printed.clicks.map(row => (row[0], row[1])).sorted() == input.clicks().sorted()
  })
}

// Leaves out the count of clicks, the clicks during outages, and the warning of copies.
fn apart_from_outages(outcome: CommandResult) -> List<Text> {
  expect outcome.exit_code == 0
  before_strays = outcome.stdout.cut_text("\nStray clicks\n").0
  lines = before_strays.lines()[1..].filter(line => not line.ends_with(",,out of service"))
  (lines + outcome.stderr.lines().filter(line => not line.contains("overlap"))).map(
    line => Text(line)
  )
}

test "more clicks during an outage change no storm, clog or figure" (seed: Int) with scenarios {
  var rng = random.new(seed)
  input = drawn.draw(edit rng)
  log = input.draw_log(edit rng)
  option = outputs[rng.below(outputs.size)]
  with_tool(() => {
    write_drawn(edit rng, input.files + [log.lines, log.pours])
    expect apart_from_outages(run_command("0 4 1 2 --outages 3 {option}"))
      == apart_from_outages(run_command("0 1 2 --outages 3 {option}"))
  })
}

test "a log with no rows changes nothing" (seed: Int) with scenarios {
  var rng = random.new(seed)
  files = drawn.draw(edit rng).files
  option = outputs[rng.below(outputs.size)]
  with_tool(() => {
    write_drawn(edit rng, files + [["gauge,from,to"]])
    expect run_command("0 1 2 --outages 3 {option}") == run_command("0 1 2 {option}")
  })
}

// Rows that can't be read, for the list of gauges and for each file of clicks.
const bad_rows: List<List<Text>> = [
  ["elm,below", "elm,below,0.2,", "elm,below,", "elm,,0.2", ",below,0.2", "e\"lm,below,0.2", " ,"],
  [
    "tower",
    "tower,",
    ",",
    "elm,2026-06-01 10:00",
    "tower,2026-06-31 10:00",
    "tower,2026-06-01 10",
    "tower,2026-06-01 10:00,",
    "#tower,2026-06-01 10:00",
    "gauge,time",
    "\"tower\"x,2026-06-01 10:00",
  ],
  ["2026-06-01 10:00,tower", "2026-06-01 10:00,,Tower", "2026-06-01 24:00,,tower", ",,", "\u{0}"],
]

test "a bad row anywhere stops the run, and is named" (seed: Int) with scenarios {
  var rng = random.new(seed)
  var files = drawn.draw(edit rng).files
  file = rng.below(3)
  at = 1 + rng.below(files[file].size)
  files[file].insert(at, bad_rows[file][rng.below(bad_rows[file].size)])
  with_tool(() => {
    write_drawn(edit rng, files)
    outcome = run_command("0 1 2 {outputs[rng.below(outputs.size)]}")
    expect (outcome.exit_code, outcome.stdout) == (1, "")
    expect outcome.stderr.starts_with("canopy: {file}: line {at + 1}: ")
  })
}

test "a quote that's left open anywhere stops the run at its line" (seed: Int) with scenarios {
  var rng = random.new(seed)
  var files = drawn.draw(edit rng).files
  file = rng.below(3)
  line_number = drawn.add_open_quote(edit rng, edit files[file])
  with_tool(() => {
    write_drawn(edit rng, files)
    expect run_command("0 1 2") == open_quote_refusal("{file}", line_number)
  })
}

// Runs the real main on a simulated machine. The tests that do so are in end_to_end/, by subject.
import csv
import server/scenarios { CommandResult, run_command }

// Returns rows for a gauge's clicks on a day in June, at times such as "10:00 10:05".
pub fn rows(gauge: Str, times: Str, day: Int = 1) -> Text {
  times.words().map(at => "{gauge},2026-06-{day.zero_pad(2)} {at}\n").join("")
}

// The same, at these minutes from the start of June 1. `seconds` may be a text such as ":30".
pub fn rows_at(gauge: Str, minutes: [Int], seconds: Str = "") -> Text {
  minutes
    .map(at => {
      clock = "{(at / 60 % 24).zero_pad(2)}:{(at % 60).zero_pad(2)}{seconds}"
      rows(gauge, clock, day: 1 + at / 1440)
    })
    .join("")
}

pub data File { name: Text, contents: List<u8> }

pub fn File.new(name: Str, contents: [u8]) -> File { File { name, contents } }

// Lists the gauge top, and then a, b and c below it, or as many of those as are given a bucket.
pub fn gauge_file(ground: [Str], top: Str = "0.2") -> File {
  var text = "gauge,position,mm_per_tip\ntop,above,{top}\n"
  for number, bucket in ground { text.add("{["a", "b", "c"][number]},below,{bucket}\n") }
  File("gauges.csv", text)
}

pub const one_below = gauge_file(["0.2"])
pub const two_below = gauge_file(["0.2", "0.2"])
pub const three_below = gauge_file(["0.2", "0.2", "0.2"])
pub const unequal_buckets = gauge_file(["0.2", "0.1"])

pub fn click_file(clicks: Str, name: Str = "clicks.csv") -> File {
  File(name, "gauge,time\n{clicks}")
}

pub fn log_file(outages: Str, name: Str = "outages.csv") -> File {
  File(name, "gauge,from,to\n{outages}")
}

// The files that a command line names, in its order. A file that's listed twice is named twice.
pub data Inputs { gauges: File = two_below, clicks: List<File>, logs: List<File> = [] }

// Most tests have one file of clicks and at most one log, and give just the rows of those.
pub fn Inputs.new(clicks: Str, gauges: File = two_below, log: Str? = none) -> Inputs {
  logs: List<File> = if log is some(outages) { [log_file(outages)] } else { [] }
  Inputs { gauges, clicks: [click_file(clicks)], logs }
}

// Gives the scene a new machine that has the files, and the arguments that name them.
pub fn Inputs.on_machine(self, scene: fn(Str)) {
  operands = [@gauges] + @clicks
  arguments = operands.map(file => file.name) + @logs.map(log => "--outages {log.name}")
  files = operands + @logs
  disk = files.map(file => (file.name[..], file.contents[..]))
  scenarios.run(main, autostart: false, files: disk, () => scene(arguments.join(" ")))
}

// Runs the command on the files, with any other arguments after them.
pub fn Inputs.run(self, options: Str = "") -> CommandResult {
  var outcome = CommandResult {}
  @on_machine(arguments => { outcome = run_command("{arguments} {options}") })
  outcome
}

pub table Output | option: Str {
  report         | ""
  storms         | "--csv storms"
  gauges         | "--csv gauges"
  clicks         | "--csv clicks"
  totals         | "--csv totals"
}

// Returns the rows of the table that a run printed, without its header.
pub fn table_rows(outcome: CommandResult) -> List<List<Text>> {
  expect outcome.exit_code == 0
  copy csv.rows(outcome.stdout, ',')[1..]
}

// What a run with `--csv storms` gives, if the table has these rows.
pub fn storms_table(storms: [Str], stderr: Str = "") -> CommandResult {
  header = "storm,start,end,showers,rain_mm,top_gauge,ground_mm,share_percent,delay_min,dripping_min,gauges_used"
  CommandResult { stdout: "{header}\n{storms.join("\n")}\n", stderr }
}

pub fn totals_table(row: Str, stderr: Str = "") -> CommandResult {
  CommandResult { stdout: "storms,rain_mm,ground_mm,share_percent\n{row}\n", stderr }
}

pub fn copies_warning(copies: Str) -> Text {
  "canopy: warning: the files overlap: left out {copies} of what another file has\n"
}

pub fn repeats_warning(clicks: Str) -> Text {
  "canopy: warning: counted {clicks} with the same gauge and time as another\n"
}

pub fn clocks_warning(suspects: Str) -> Text {
  "canopy: warning: many clicks came with no rain, so check the clocks: {suspects}\n"
}

pub fn omitted_storms_warning(storms: Str) -> Text {
  "canopy: warning: the totals leave out {storms}\n"
}

// What a run gives if it stops with this message.
pub fn refusal(exit_code: u8, message: Str) -> CommandResult {
  CommandResult { exit_code, stderr: "canopy: {message}\n" }
}

pub fn open_quote_refusal(file: Str, line: Int) -> CommandResult {
  refusal(1, "{file}: line {line}: a quote isn't closed on its line")
}

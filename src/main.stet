// canopy GAUGES CLICKS...
//
// Reads the files and prints the result. No other module uses a port.
import cli
import io
import system
import ./clogs { PositiveDuration, Signature, Spread }
import ./downloads
import ./input { InputError, Logbook }
import ./plot { Plot }
import ./report
import ./storms { Gap, Lead }
import ./survey
import ./tables { Table }
import ./warnings { Warning }

// Builds storms from rain gauge clicks above and below a forest canopy.
data Options {
  gauges: cli.File,  // a CSV file with the columns gauge, position (above or below) and mm_per_tip
  clicks: ClickFiles,  // CSV files with the columns gauge and time, and a row for each click
  // a CSV file with the columns gauge, from and to, and a row for each outage
  outages: List<cli.File>,
  csv: Table?,       // print one table as CSV, in place of the report
  gap: Gap = 2h,     // a storm ends after this long with no click
  lead: Lead = 10m,  // how far ahead of the top gauge a ground gauge may click, up to the gap
  // a clog's ticks are at least this far apart
  clog_pause: PositiveDuration = Signature {}.min_pause,
  clog_length: PositiveDuration = Signature {}.min_length,  // and go on this long without rain
  // and their pauses differ by at most this many percent
  clog_spread: Spread = Signature {}.spread,
}

Options is cli.Cli {
  gauges as "GAUGES", clicks as "CLICKS", outages as "--outages FILE", csv as "--csv"
}

type ClickFiles = List<cli.File> where it.size > 0

// The ways that a run can fail. Each one holds the message for the user.
type Failure = bad_input(Text) | read_failed(Text) | write_failed(Text)

// Passes a file's text to `parse`, and adds the file's name to any complaint.
fn load<T: Owned>(file: cli.File, parse: fn(Str) -> T fails InputError) -> T {
  contents = io.read(file.path()) catch e { fail Failure.read_failed(e.unquoted()) }
  text = contents.utf8() else fail Failure.bad_input("{file.text()}: the file isn't UTF-8")
  parse(text) catch e { fail Failure.bad_input("{file.text()}: {e.message}") }
}

fn print_warnings(found: [Warning], plot: Plot) {
  claim io.print_error.calls.size == found.size

  for warning in found { io.print_error("canopy: warning: {warning.message(plot)}") }
}

fn run(options: Options) {
  // Nothing is printed unless every file was read, with no row refused.
  claim before io.with_stdout(_) {
    input.read_plot never failed
      and Logbook.add_file never failed
      and Logbook.add_file.calls.size == options.clicks.size
      and Logbook.add_outages never failed
      and Logbook.add_outages.calls.size == options.outages.size
  }

  // Nor does anything reach standard output in another way.
  claim never uses Stdout except [io.with_stdout]

  // The totals are never printed without a warning, if a storm has no share.
  claim before io.with_stdout(_) {
    every survey.analyze returned findings {
      if options.csv is some(:totals)
          and findings.measurements.any(storm => storm.throughfall is none) {
        any print_warnings(printed, _) returned _ {
          printed.any(each => each is :omitted_storms(_))
        }
      }
    }
  }

  // No copy reaches the analysis: it's given the clicks of all the files, joined.
  claim before downloads.join(files) { files.size == options.clicks.size }
  claim before survey.analyze(_, clicks, _, _, _, _) {
    downloads.join.calls.size == 1 and every downloads.join(_) returned all { all.clicks == clicks }
  }

  // Each option reaches the analysis.
  claim before survey.analyze(_, _, gap, lead, signature, _) {
    gap == options.gap
      and lead == min(options.lead, options.gap)
      and signature.min_pause == options.clog_pause
      and signature.min_length == options.clog_length
      and signature.spread == options.clog_spread
  }

  plot = load(options.gauges, text => input.read_plot(text))
  var logbook = Logbook {}
  for file in options.clicks { load(file, text => logbook.add_file(text, plot)) }
  for file in options.outages { load(file, text => logbook.add_outages(text, plot)) }
  joined = downloads.join(take logbook.files)

  signature = Signature {
    min_pause: options.clog_pause,
    min_length: options.clog_length,
    spread: options.clog_spread,
  }

  lead = min(options.lead, options.gap)
  findings = survey.analyze(plot, take joined.clicks, options.gap, lead, signature, logbook.outages)
  shows_totals = options.csv is some(:totals)
  print_warnings(warnings.called_for(joined.copies, findings, shows_totals), plot)

  style = logbook.style else :plain  // With no clicks, there are no times to write.
  output = match options.csv {
    some(which) => tables.render(findings, which, style)
    none => report.render(findings, style)
  }

  io.with_stdout(printer => printer(output)) catch e {
    fail Failure.write_failed("the output is incomplete: {e.text()}")
  }
}

// Prints the message on standard error, with any control characters escaped, and returns the code.
fn report_error(exit_code: u8, message: Str) -> u8 {
  io.report(exit_code, "canopy: {system.unquoted_line(message)}")
}

fn main() -> u8 {
  options = cli.read<Options>("canopy") catch e { return cli.report(e) }
  run(options) catch failure {
    return match failure {
      :bad_input(message) => report_error(1, message)
      :read_failed(message) => report_error(2, message)
      :write_failed(message) => report_error(3, message)
    }
  }

  0
}

// Decides which warnings a run calls for, and words them. None changes a figure or the exit code.
import ./cells
import ./clocks { Suspect }
import ./plot { Plot }
import ./survey { Survey }
import ./totals { OmittedStorms }

pub type Warning =
  | copies(Size)
  // A logger that records whole minutes repeats a time in heavy rain, so repeats can't be dropped.
  // But they also come from downloads that were pasted into one file, which would double the rain.
  | repeats(Size)
  // Nothing shows which clock is wrong, or by how much, so no time is corrected.
  | clocks(List<Suspect>)
  | omitted_storms(OmittedStorms)

spec fn place_of(warning: Warning) -> Int {
  match warning {
    :copies(_) => 1
    :repeats(_) => 2
    :clocks(_) => 3
    :omitted_storms(_) => 4
  }
}

// `copies` is how many rows were dropped as the files were joined.
pub fn called_for(copies: Size, survey: Survey, shows_totals: Bool) -> List<Warning> {
  // The order is a rule, and no kind of warning comes twice.
  claim every j in 0..result.size {
    every i in 0..j { place_of(result[i]) < place_of(result[j]) }
  }

  // The totals, and no other output, warn if a storm has no share.
  claim result.any(warning => warning is :omitted_storms(_))
    == (shows_totals and survey.measurements.any(storm => storm.throughfall is none))

  var found = List<Warning>()
  if copies > 0 { found.push(:copies(copies)) }
  if survey.repeats > 0 { found.push(:repeats(survey.repeats)) }

  suspects = clocks.suspects(survey.plot.ground.size, survey.measurements, survey.division.strays)
  if not suspects.is_empty() { found.push(:clocks(suspects)) }
  if shows_totals and totals.omitted_storms(survey.measurements) is some(omitted) {
    found.push(:omitted_storms(omitted))
  }

  found
}

fn describe_suspect(suspect: Suspect, plot: Plot) -> Text {
  counts = "{suspect.no_rain.with_commas()} of {suspect.clicks.with_commas()}"
  "{plot.ground[suspect.gauge].name} ({counts})"
}

fn describe_omitted(omitted: OmittedStorms) -> Text {
  OmittedStorms { known, rain_mm, unknown } = omitted
  var parts = List<Text>()
  if known > 0 {
    parts.push("{known.with_commas()} with {cells.millimeters(rain_mm)} mm of rain")
  }

  if unknown > 0 { parts.push("{unknown.with_commas()} with unknown rain") }
  "{(known + unknown).with_noun("storm", "storms")}: {parts.join(", ")}"
}

pub fn Warning.message(self, plot: Plot) -> Text {
  match self {
    :copies(count) => {
      "the files overlap: left out {count.with_noun("copy", "copies")} of what another file has"
    }
    :repeats(count) => {
      "counted {count.with_noun("click", "clicks")} with the same gauge and time as another"
    }
    :clocks(suspects) => {
      named = suspects.map(suspect => describe_suspect(suspect, plot))
      "many clicks came with no rain, so check the clocks: {named.join(", ")}"
    }
    :omitted_storms(omitted) => "the totals leave out {describe_omitted(omitted)}"
  }
}

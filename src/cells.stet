// How times, amounts and causes are written in the output.
import time
import ./clicks { State }
import ./input { TimeStyle }
import ./plot { Millimeters }

type Thousandths = Decimal(3)
type Tenths = Decimal(1)

// Plain times come out as they went in, and zoned ones in UTC.
pub fn moment(at: Moment, style: TimeStyle) -> Text {
  stamp = "{time.Timestamp.of(at)}"
  match style {
    :zoned => stamp
    :plain => stamp.trim_suffix("Z").replace("T", " ")
  }
}

pub fn millimeters(depth: Millimeters) -> Text {
  rounded = Thousandths.from_decimal(depth, :half_up) else panic("it has fewer places")
  "{rounded}"
}

pub fn minutes(duration: Duration) -> Text {
  rounded = Tenths.from_ratio(duration.micros(), 1m.micros(), :half_up)
    else panic("a minute is many microseconds")
  "{rounded}"
}

// A sound gauge's click is stray only if it's on the ground, and missed the rain.
pub table stray_cause(state: State) -> Str {
  :sound          => "no rain"
  :clogged        => "clog"
  :out_of_service => "out of service"
}

expect moment(Moment.epoch() + 1.5s, :zoned) == "1970-01-01T00:00:01.5Z"
expect moment(Moment.epoch() + 90m, :plain) == "1970-01-01 01:30:00"
expect [millimeters(0.0005), millimeters(12.254499)] == ["0.001", "12.254"]
expect [minutes(2s), minutes(3s), minutes(25h)] == ["0.0", "0.1", "1500.0"]
expect [minutes(-2s), minutes(-9s)] == ["0.0", "-0.2"]

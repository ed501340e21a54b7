// The field log of when gauges were out of service.
import ./spans { Span, Timeline }
import ./storms { Source }

// A row of the log. With no gauge, it's an outage of every gauge.
pub data Outage { gauge: Source?, span: Span } where span.start <= span.end

// An outage with an open end runs to one of these, which are far beyond any time in a file.
pub const beginning = Moment.from_seconds(-500_000_000_000)
pub const ever_after = Moment.from_seconds(500_000_000_000)

// Whether the log has an outage of the gauge in the span, or within the margin on either side of
// it.
pub spec fn was_out(log: [Outage], gauge: Source, span: Span, margin: Duration) -> Bool {
  any outage in log {
    (outage.gauge is none or outage.gauge == gauge)
      and span.start - outage.span.end <= margin
      and outage.span.start - span.end <= margin
  }
}

// The log, arranged so that it can be searched quickly. Outages of every gauge aren't copied to
// each one on the ground, since there may be thousands of both.
pub type Outages {
  pub readonly log: List<Outage>,
  pub readonly top: Timeline,
  all: Timeline,
  ground: List<Timeline>,  // each gauge's own outages
}

pub fn Outages.new(log: [Outage], ground_gauges: Size) -> Outages {
  claim result.log == log

  var top = List<Span>(), all = List<Span>(), ground = List.filled(ground_gauges, List<Span>())
  for Outage { gauge, span } in log {
    match gauge {
      none => all.push(span)
      some(:top) => top.push(span)
      some(:ground(number) | :clogged(number)) => ground[number].push(span)
    }
  }

  Outages {
    log,
    top: spans.join(top + all, 0s),
    all: spans.join(all, 0s),
    ground: ground.map(own => spans.join(own, 0s)),
  }
}

pub fn Outages.is_top_out(self, span: Span, margin: Duration) -> Bool {
  claim result == was_out(@log, :top, span, margin)

  @top.is_near(span, margin)
}

pub fn Outages.is_ground_out(self, number: Size, span: Span, margin: Duration) -> Bool {
  claim result == was_out(@log, :ground(number), span, margin)

  @all.is_near(span, margin) or @ground[number].is_near(span, margin)
}

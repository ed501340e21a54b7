// The field log of when gauges were out of service.
import ./clicks { Click, MarkedClick }
import ./plot { GaugeId }
import ./spans { Span, Timeline, are_near, covers }

part proofs/outages

// A row of the log. With no gauge, it's an outage of every gauge.
pub data Outage { gauge: GaugeId?, span: Span } where span.start <= span.end

// An outage with an open end runs to one of these, which are far beyond any time in a file.
pub const beginning = Moment.from_seconds(-500_000_000_000)
pub const ever_after = Moment.from_seconds(500_000_000_000)

// Whether the log has an outage of the gauge in the span, or within the margin on either side of
// it.
pub spec fn was_out(log: [Outage], gauge: GaugeId, span: Span, margin: Duration) -> Bool {
  any outage in log {
    (outage.gauge is none or outage.gauge == gauge) and are_near(span, outage.span, margin)
  }
}

// Whether the spans cover just the times at which the gauge was out.
pub spec fn are_outages_of(found: [Span], gauge: GaugeId, log: [Outage]) -> Bool {
  every time: Moment {
    covers(found, time) == was_out(log, gauge, spans.instant(time), 0s)
  }
}

// The log, arranged so that it can be searched quickly. Outages of every gauge aren't copied to
// each one on the ground, since there may be thousands of both.
pub type Outages {
  pub readonly log: List<Outage>,
  pub readonly top: Timeline,
  all: Timeline,
  ground: List<Timeline>,  // each gauge's own outages
}
  claim are_outages_of(@top.spans, :top, @log)
  claim every number, own in @ground {
    are_outages_of(@all.spans + own.spans, :ground(number), @log)
  }

spec fn spans_of(gauge: GaugeId?, log: [Outage]) -> [Span] {
  log.filter(outage => outage.gauge == gauge).map(outage => outage.span)
}

pub fn Outages.new(log: [Outage], ground_gauges: Size) -> Outages {
  claim result.log == log

  var top = List<Span>(), all = List<Span>(), ground = List.filled(ground_gauges, List<Span>())
  for at, outage in log {
    invariant all == spans_of(none, log[..at]) and top == spans_of(:top, log[..at])
    invariant every number, own in ground { own == spans_of(:ground(number), log[..at]) }

    match outage.gauge {
      none => all.push(outage.span)
      some(:top) => top.push(outage.span)
      some(:ground(number)) => ground[number].push(outage.span)
    }
  }

  Outages {
    log,
    top: spans.join(top + all, 0s),
    all: spans.join(all, 0s),
    ground: ground.map(own => spans.join(own, 0s)),
  }
}

pub fn Outages.is_top_out(self, span: Span, margin: Duration) -> Bool {
  require span.start <= span.end, margin >= 0s
  claim result == was_out(@log, :top, span, margin)

  @top.is_near(span, margin)
}

pub fn Outages.is_ground_out(self, number: Size, span: Span, margin: Duration) -> Bool {
  require number < @ground.size, span.start <= span.end, margin >= 0s
  claim result == was_out(@log, :ground(number), span, margin)

  proof near_alike(@all.spans + @ground[number].spans, :ground(number), @log, span, margin)
  @all.is_near(span, margin) or @ground[number].is_near(span, margin)
}

pub spec fn with_outage_mark(click: Click, log: [Outage]) -> MarkedClick {
  Click { time, gauge } = click
  if was_out(log, gauge, spans.instant(time), 0s) {
    MarkedClick { time, gauge, state: :out_of_service }
  } else {
    MarkedClick { time, gauge, state: :sound }
  }
}

// Marks a click by whether it came during an outage of its gauge.
pub fn Outages.mark(self, click: Click) -> MarkedClick {
  claim result == with_outage_mark(click, @log)

  Click { time, gauge } = click
  is_out = match gauge {
    :top => @is_top_out(spans.instant(time), 0s)
    :ground(number) => @is_ground_out(number, spans.instant(time), 0s)
  }

  MarkedClick { time, gauge, state: if is_out { :out_of_service } else { :sound } }
}

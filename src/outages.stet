// The field log of when gauges were out of service.
import ./spans { Span, Timeline, covers }
import ./storms { Click, Source }

part proofs/outages

// A row of the log. With no gauge, it's an outage of every gauge.
pub data Outage { gauge: Source?, span: Span } where span.start <= span.end

// An outage with an open end runs to one of these, which are far beyond any time in a file.
pub const beginning = Moment.from_seconds(-500_000_000_000)
pub const ever_after = Moment.from_seconds(500_000_000_000)

// Whether the log has an outage of the gauge in the span, or within the margin on either side of
// it.
pub spec fn was_out(log: [Outage], gauge: Source, span: Span, margin: Duration) -> Bool {
  any outage in log {
    (outage.gauge is none or outage.gauge == gauge)
      and span.start - outage.span.end <= margin
      and outage.span.start - span.end <= margin
  }
}

// Whether the spans cover just the times at which the gauge was out.
pub spec fn are_outages_of(found: [Span], gauge: Source, log: [Outage]) -> Bool {
  every time: Moment {
    covers(found, time) == was_out(log, gauge, spans.instant(time), 0s)
  }
}

// The log, arranged so that it can be searched quickly. Outages of every gauge aren't copied to
// each one on the ground, since there may be thousands of both.
pub type Outages {
  pub readonly log: List<Outage>,
  pub readonly top: Timeline,
  all: Timeline,
  ground: List<Timeline>,  // each gauge's own outages
}
  claim are_outages_of(@top.spans, :top, @log)
  claim every number, own in @ground {
    are_outages_of(@all.spans + own.spans, :ground(number), @log)
  }

spec fn spans_of(gauge: Source?, log: [Outage]) -> [Span] {
  log.filter(outage => outage.gauge == gauge).map(outage => outage.span)
}

pub fn Outages.new(log: [Outage], ground_gauges: Size) -> Outages {
  claim result.log == log

  var top = List<Span>(), all = List<Span>(), ground = List.filled(ground_gauges, List<Span>())
  for at, outage in log {
    invariant all == spans_of(none, log[..at]) and top == spans_of(:top, log[..at])
    invariant every number, own in ground { own == spans_of(:ground(number), log[..at]) }

    match outage.gauge {
      none => all.push(outage.span)
      some(:top) => top.push(outage.span)
      some(:ground(number)) => ground[number].push(outage.span)
      some(:clogged(_) | :top_out | :ground_out(_)) => panic("only clicks are marked")
    }
  }

  Outages {
    log,
    top: spans.join(top + all, 0s),
    all: spans.join(all, 0s),
    ground: ground.map(own => spans.join(own, 0s)),
  }
}

pub fn Outages.is_top_out(self, span: Span, margin: Duration) -> Bool {
  require span.start <= span.end, margin >= 0s
  claim result == was_out(@log, :top, span, margin)

  @top.is_near(span, margin)
}

pub fn Outages.is_ground_out(self, number: Size, span: Span, margin: Duration) -> Bool {
  require number < @ground.size, span.start <= span.end, margin >= 0s
  claim result == was_out(@log, :ground(number), span, margin)

  proof near_alike(@all.spans + @ground[number].spans, :ground(number), @log, span, margin)
  @all.is_near(span, margin) or @ground[number].is_near(span, margin)
}

pub spec fn with_outage_mark(click: Click, log: [Outage]) -> Click {
  (time, at) = (click.time, spans.instant(click.time))
  match click.source {
    :top if was_out(log, :top, at, 0s) => Click { time, source: :top_out }
    :ground(number) | :clogged(number) if was_out(log, :ground(number), at, 0s) => {
      Click { time, source: :ground_out(number) }
    }
    else => click
  }
}

// Marks a click that came during an outage of its gauge.
pub fn Outages.mark(self, click: Click) -> Click {
  claim result == with_outage_mark(click, @log)

  at = spans.instant(click.time)
  match click.source {
    :top if @is_top_out(at, 0s) => Click { ..click, source: :top_out }
    :ground(number) | :clogged(number) if @is_ground_out(number, at, 0s) => {
      Click { ..click, source: :ground_out(number) }
    }
    else => click
  }
}

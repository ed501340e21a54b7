// Lemmas for the claims of `Outages`.
part of outages

// The time in `other` that's nearest to the span.
spec fn nearest(other: Span, span: Span) -> Moment { min(max(span.start, other.start), other.end) }

// Spans that cover the same times as a gauge's outages are near the same things.
proof fn near_alike(found: [Span], gauge: Source, log: [Outage], span: Span, margin: Duration) {
  require are_outages_of(found, gauge, log), span.start <= span.end, margin >= 0s
  require every each in found { each.start <= each.end }
  claim was_out(log, gauge, span, margin) == any each in found {
    span.start - each.end <= margin and each.start - span.end <= margin
  }

  prove every each in found { covers(found, nearest(each, span)) }
  prove every each in found { was_out(log, gauge, spans.instant(nearest(each, span)), 0s) }
  prove every outage in log {
    if outage.gauge is none or outage.gauge == gauge {
      was_out(log, gauge, spans.instant(nearest(outage.span, span)), 0s)
        and covers(found, nearest(outage.span, span))
    }
  }
}

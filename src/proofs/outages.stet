// Lemmas for the claims of `Outages`.
part of outages

// Spans that cover the same times as a gauge's outages are near the same things, since a span is
// near just when one of its times is.
proof fn near_alike(found: [Span], gauge: GaugeId, log: [Outage], span: Span, margin: Duration) {
  require are_outages_of(found, gauge, log), span.start <= span.end, margin >= 0s
  require every each in found { each.start <= each.end }
  claim was_out(log, gauge, span, margin) == spans.is_near_any(span, found, margin)
}

// Divides clicks into storms and strays.
import ./clicks { MarkedClick, occurrences }
import ./outages { Outage, Outages, was_out }
import ./spans { Span, Timeline, are_near, covers }

// The span runs from the first click of the rain to the last click of the rain or its dripping.
// Clicks on the ground may come before it, by up to the lead. A blocked top funnel lets the storm's
// rain through long afterwards, so its ticks may come after it.
pub data Storm { span: Span, clicks: List<MarkedClick> }

pub data Division { storms: List<Storm>, strays: List<MarkedClick> }

// The longest time without a click that doesn't end a storm.
pub type Gap = Duration where it > 0s, "must be more than 0s"

// Rain has been falling for a while when the top bucket first fills, and a bucket on the ground may
// fill sooner. This is how much sooner.
pub type Lead = Duration where it >= 0s, "can't be negative"

spec fn is_out(click: MarkedClick) -> Bool { click.state is :out_of_service }

// Whether the top gauge clicked while it was in service.
spec fn is_rain(click: MarkedClick) -> Bool { click.gauge is :top and not is_out(click) }

pub spec fn rain_at(time: Moment) -> MarkedClick {
  MarkedClick { time, gauge: :top, state: :sound }
}

spec fn holds(span: Span, lead: Duration, time: Moment) -> Bool {
  span.start - time <= lead and time <= span.end
}

pub spec fn are_in_order(clicks: [MarkedClick]) -> Bool {
  every j in 0..clicks.size {
    every i in 0..j { clicks[i].time <= clicks[j].time }
  }
}

spec fn are_apart(spans: [Span], gap: Duration) -> Bool {
  every j in 0..spans.size {
    every i in 0..j { spans[j].start - spans[i].end > gap }
  }
}

// Whether a click shows water falling, and isn't the tick of a blocked funnel, above or below.
spec fn is_rain_or_drip(click: MarkedClick, top_clogs: [Span]) -> Bool {
  click.state is :sound and not (click.gauge is :top and covers(top_clogs, click.time))
}

// A clog's first tick shows that it has rained, but its later ones don't. While the top funnel is
// blocked or out of service, only the ground can show a new shower.
spec fn is_sign_of_rain(click: MarkedClick, top_clogs: [Span], log: [Outage]) -> Bool {
  click.state is :sound and match click.gauge {
    :top => not any clog in top_clogs { clog.start < click.time <= clog.end }
    :ground(_) => covers(top_clogs, click.time) or was_out(log, :top, spans.instant(click.time), 0s)
  }
}

spec fn starts_with_rain(
  span: Span,
  clicks: [MarkedClick],
  top_clogs: [Span],
  log: [Outage],
) -> Bool {
  any click in clicks {
    click.time == span.start and is_sign_of_rain(click, top_clogs, log)
  }
}

// From any time before the span's end, the wait for its next rain or drip is at most the gap.
spec fn is_unbroken(span: Span, clicks: [MarkedClick], top_clogs: [Span], gap: Duration) -> Bool {
  every time: Moment {
    if span.start <= time < span.end {
      any click in clicks {
        is_rain_or_drip(click, top_clogs)
          and time < click.time <= span.end
          and click.time - time <= gap
      }
    }
  }
}

// Whether rain or a drip comes after the span, and soon enough that it should be part of it.
spec fn is_cut_off(click: MarkedClick, span: Span, top_clogs: [Span], gap: Duration) -> Bool {
  is_rain_or_drip(click, top_clogs) and span.end < click.time and click.time - span.end <= gap
}

fn keeps_storm_going(click: MarkedClick, top_clogs: Timeline) -> Bool {
  claim result == is_rain_or_drip(click, top_clogs.spans)

  click.state is :sound and (click.gauge is :ground(_) or top_clogs.span_at(click.time) is none)
}

fn starts_storm(click: MarkedClick, top_clogs: Timeline, outages: Outages) -> Bool {
  claim result == is_sign_of_rain(click, top_clogs.spans, outages.log)

  if click.state is not :sound { return false }

  clog = top_clogs.span_at(click.time)
  match click.gauge {
    :top => clog is none or clog?.start == click.time
    :ground(_) => clog is not none or outages.is_top_out(spans.instant(click.time), 0s)
  }
}

pub spec fn start_with_clicks(top_clogs: [Span], clicks: [MarkedClick]) -> Bool {
  every clog in top_clogs { clicks.has(rain_at(clog.start)) }
}

// Only rain starts a storm, but a click from above or below keeps it going. So a shower that begins
// while the last one is still dripping joins that storm. A blocked funnel can tick for days, so it
// has no say.
fn find_spans(
  clicks: [MarkedClick],
  top_clogs: Timeline,
  outages: Outages,
  gap: Gap,
) -> List<Span> {
  proved require are_in_order(clicks)
  claim are_apart(result, gap)
  claim every span in result {
    span.start <= span.end and is_unbroken(span, clicks, top_clogs.spans, gap)
  }

  claim every span in result { starts_with_rain(span, clicks, top_clogs.spans, outages.log) }
  claim every click in clicks {
    if is_sign_of_rain(click, top_clogs.spans, outages.log)
        and is_rain_or_drip(click, top_clogs.spans) {
      any span in result { holds(span, 0s, click.time) }
    }
  }

  claim every click in clicks {
    if is_sign_of_rain(click, top_clogs.spans, outages.log) {
      any span in result { span.start <= click.time and click.time - span.end <= gap }
    }
  }

  claim every click in clicks {
    every span in result { not is_cut_off(click, span, top_clogs.spans, gap) }
  }

  var spans = List<Span>()
  for click in clicks {
    if spans.size > 0 and click.time - spans[spans.size - 1].end <= gap {
      if keeps_storm_going(click, top_clogs) { spans[spans.size - 1].end = click.time }
    } else if starts_storm(click, top_clogs, outages) {
      spans.push(Span { start: click.time, end: click.time })
    }
  }

  spans
}

// Whether a click at the top comes after this span, and before any later one or its lead.
spec fn trails(click: MarkedClick, span: Span, spans: [Span], lead: Duration) -> Bool {
  is_rain(click) and span.end < click.time and every later in spans {
    if later.start > span.end { later.start - click.time > lead }
  }
}

// Gives each click to the storm whose span or lead holds it, whatever the order of clicks that tie.
// A top click between storms is rain that a blocked funnel held back from the earlier one. A click
// during its gauge's outage is stray, wherever it falls.
fn share_out(clicks: [MarkedClick], spans: [Span], lead: Lead) -> Division {
  proved require are_in_order(clicks), are_apart(spans, lead)
  proved require every span in spans { span.start <= span.end }
  proved require every click in clicks {
    if is_rain(click) {
      any span in spans { span.start <= click.time }
    }
  }

  claim result.storms.size == spans.size
  claim every i, storm in result.storms { storm.span == spans[i] and are_in_order(storm.clicks) }
  claim every storm in result.storms {
    every click in storm.clicks {
      clicks.has(click)
        and not is_out(click)
        and (holds(storm.span, lead, click.time) or trails(click, storm.span, spans, lead))
    }
  }

  claim every storm in result.storms {
    every click in clicks {
      if holds(storm.span, lead, click.time) and not is_out(click) { storm.clicks.has(click) }
    }
  }

  claim every stray in result.strays {
    clicks.has(stray)
      and not is_rain(stray)
      and (is_out(stray) or every span in spans { not holds(span, lead, stray.time) })
  }

  claim every click: MarkedClick {
    times_listed(click, result.storms, result.strays) == occurrences(click, clicks)
  }

  claim result.storms.sum(storm => rain_clicks(storm.clicks)) == rain_clicks(clicks)

  var storms = spans.map(span => Storm { span, clicks: [] })
  var strays = List<MarkedClick>(), current = 0
  for at, click in clicks {
    invariant every each: MarkedClick {
      times_listed(each, storms, strays) == occurrences(each, clicks[..at])
    }

    invariant storms.sum(storm => rain_clicks(storm.clicks)) == rain_clicks(clicks[..at])
    invariant every storm in storms {
      every each in clicks[..at] {
        if holds(storm.span, lead, each.time) and not is_out(each) { storm.clicks.has(each) }
      }
    }

    invariant every storm in storms {
      are_in_order(storm.clicks) and every each in storm.clicks { clicks[..at].has(each) }
    }

    while current < spans.size and spans[current].end < click.time {
      invariant 0 <= current <= spans.size and every i in 0..current { spans[i].end < click.time }

      current += 1
    }

    if click.state is :out_of_service {
      strays.push(click)
    } else if current < spans.size and spans[current].start - click.time <= lead {
      storms[current].clicks.push(click)
    } else if click.gauge is :top {
      prove current > 0  // So there always is an earlier storm.
      storms[current - 1].clicks.push(click)
    } else {
      strays.push(click)
    }
  }

  Division { storms, strays }
}

pub spec fn rain_clicks(clicks: [MarkedClick]) -> Int { clicks.count(click => is_rain(click)) }

pub spec fn times_listed(click: MarkedClick, storms: [Storm], strays: [MarkedClick]) -> Int {
  storms.sum(storm => occurrences(click, storm.clicks)) + occurrences(click, strays)
}

// All the rules of a division. Any function that passes one on should claim this.
pub spec fn is_division_of(
  division: Division,
  clicks: [MarkedClick],
  top_clogs: [Span],
  log: [Outage],
  gap: Duration,
  lead: Duration,
) -> Bool {
  Division { storms, strays } = division
  all_spans = storms.map(storm => storm.span)

  // No click is lost, made up or counted twice.
  is_complete = every click: MarkedClick {
    times_listed(click, storms, strays) == occurrences(click, clicks)
  }

  // A storm starts with rain. It holds only clicks from its own span and lead, and the ticks of a
  // blocked top funnel that come before the next storm. None is from a gauge that was out.
  are_own_clicks = every storm in storms {
    storm.span.start <= storm.span.end
      and starts_with_rain(storm.span, storm.clicks, top_clogs, log)
      and are_in_order(storm.clicks)
      and every click in storm.clicks {
        clicks.has(click)
          and not is_out(click)
          and (holds(storm.span, lead, click.time)
            or (covers(top_clogs, click.time) and trails(click, storm.span, all_spans, lead)))
      }
  }

  // Rain is never stray, and nor is any click during a storm, or a drip within the gap after it,
  // unless its gauge was out of service.
  are_true_strays = every stray in strays {
    not is_rain(stray) and not is_sign_of_rain(stray, top_clogs, log) and every storm in storms {
      (is_out(stray) or not holds(storm.span, lead, stray.time))
        and not is_cut_off(stray, storm.span, top_clogs, gap)
    }
  }

  // Nor does such a drip go to the next storm's lead: it would have kept its own storm going.
  are_uncut = every click in clicks {
    every storm in storms { not is_cut_off(click, storm.span, top_clogs, gap) }
  }

  // No storm begins while another is still dripping, or within the gap after that.
  are_separate = every j, later in storms {
    every i in 0..j { later.span.start - storms[i].span.end > gap }
  }

  // Showers with a longer quiet between them stay apart, even if a blocked funnel ticks through it.
  are_unbroken = every storm in storms { is_unbroken(storm.span, clicks, top_clogs, gap) }

  is_complete and are_own_clicks and are_true_strays and are_uncut and are_separate and are_unbroken
}

// The clicks may come in any order. The storms, their clicks and the strays are in order of time.
// `top_clogs` is when the top funnel was blocked.
pub fn divide(
  clicks: [MarkedClick],
  gap: Gap,
  lead: Lead,
  outages: Outages,
  top_clogs: Timeline,
) -> Division {
  require lead <= gap  // Otherwise two storms could both want a click.
  proved require start_with_clicks(top_clogs.spans, clicks)
  claim is_division_of(result, clicks, top_clogs.spans, outages.log, gap, lead)
  claim result.storms.sum(storm => rain_clicks(storm.clicks)) == rain_clicks(clicks)

  // A top clog's ticks go only to storms within the gap of it.
  claim every clog in top_clogs.spans {
    every storm in result.storms {
      every click in storm.clicks {
        if is_rain(click) and clog.start <= click.time <= clog.end {
          are_near(storm.span, clog, gap)
        }
      }
    }
  }

  var in_order = copy clicks
  in_order.sort_by_int(click => click.time.micros())
  spans = find_spans(in_order, top_clogs, outages, gap)
  prove every clog in top_clogs.spans {
    any span in spans { span.start <= clog.start and clog.start - span.end <= gap }
  } by {
    prove is_sign_of_rain(rain_at(clog.start), top_clogs.spans, outages.log)
  }

  division = share_out(in_order, spans, lead)

  // A stray is one of the clicks, so what find_spans claims of those holds for it.
  prove every stray in division.strays { in_order.has(stray) }
  prove every stray in division.strays { not is_sign_of_rain(stray, top_clogs.spans, outages.log) }
  prove every stray in division.strays {
    every span in spans { not is_cut_off(stray, span, top_clogs.spans, gap) }
  }

  division
}

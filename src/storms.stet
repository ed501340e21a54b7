// Divides clicks into storms and strays.
import ./spans { Span }

// The gauge that a click came from. Those below the canopy are numbered from 0.
pub type Source =
  | top
  | ground(Size)
  | clogged(Size)  // a ground gauge, while its funnel was blocked

pub data Click { time: Moment, source: Source }

// The span runs from the first click of the rain to the last click of the rain or its dripping.
// Clicks on the ground may come before it, by up to the lead.
pub data Storm { span: Span, clicks: List<Click> }

pub data Division { storms: List<Storm>, strays: List<Click> }

// The longest time without a click that doesn't end a storm.
pub type Gap = Duration where it > 0s, "must be more than 0s"

// Rain has been falling for a while when the top bucket first fills, and a bucket on the ground may
// fill sooner. This is how much sooner.
pub type Lead = Duration where it >= 0s, "can't be negative"

spec fn holds(span: Span, lead: Duration, time: Moment) -> Bool {
  span.start - time <= lead and time <= span.end
}

spec fn are_in_order(clicks: [Click]) -> Bool {
  every j in 0..clicks.size {
    every i in 0..j { clicks[i].time <= clicks[j].time }
  }
}

spec fn are_apart(spans: [Span], gap: Duration) -> Bool {
  every j in 0..spans.size {
    every i in 0..j { spans[j].start - spans[i].end > gap }
  }
}

// From any time before the span's end, the wait for its next rain or drip is at most the gap.
spec fn is_unbroken(span: Span, clicks: [Click], gap: Duration) -> Bool {
  every time: Moment {
    if span.start <= time < span.end {
      any click in clicks {
        click.source is not :clogged(_)
          and time < click.time <= span.end
          and click.time - time <= gap
      }
    }
  }
}

// Whether rain or a drip comes after the span, and soon enough that it should be part of it.
spec fn is_cut_off(click: Click, span: Span, gap: Duration) -> Bool {
  click.source is not :clogged(_) and span.end < click.time and click.time - span.end <= gap
}

// Only rain starts a storm, but a click from above or below keeps it going. So a shower that begins
// while the last one is still dripping joins that storm. A blocked funnel can tick for days, so it
// has no say.
fn find_spans(clicks: [Click], gap: Gap) -> List<Span> {
  proved require are_in_order(clicks)
  claim are_apart(result, gap)
  claim every span in result { span.start <= span.end and is_unbroken(span, clicks, gap) }
  claim every span in result { clicks.has(Click { time: span.start, source: :top }) }
  claim every click in clicks {
    if click.source is :top {
      any span in result { holds(span, 0s, click.time) }
    }
  }

  claim every click in clicks {
    every span in result { not is_cut_off(click, span, gap) }
  }

  var spans = List<Span>()
  for click in clicks {
    if click.source is :clogged(_) { continue }
    if spans.size > 0 and click.time - spans[spans.size - 1].end <= gap {
      spans[spans.size - 1].end = click.time
    } else if click.source is :top {
      spans.push(Span { start: click.time, end: click.time })
    }
  }

  spans
}

// Gives each click to the storm whose span or lead holds it, whatever the order of clicks that tie.
fn share_out(clicks: [Click], spans: [Span], lead: Lead) -> Division {
  proved require are_in_order(clicks), are_apart(spans, lead)
  claim result.storms.size == spans.size
  claim every i, storm in result.storms { storm.span == spans[i] }
  claim every storm in result.storms {
    every click in storm.clicks { holds(storm.span, lead, click.time) }
  }

  claim every stray in result.strays {
    every span in spans { not holds(span, lead, stray.time) }
  }

  claim every click: Click {
    times_listed(click, result.storms, result.strays) == copies(click, clicks)
  }

  var storms = spans.map(span => Storm { span, clicks: [] })
  var strays = List<Click>(), current = 0
  for at, click in clicks {
    invariant every each: Click {
      times_listed(each, storms, strays) == copies(each, clicks[..at])
    }

    while current < spans.size and spans[current].end < click.time {
      invariant 0 <= current <= spans.size and every i in 0..current { spans[i].end < click.time }

      current += 1
    }

    if current < spans.size and spans[current].start - click.time <= lead {
      storms[current].clicks.push(click)
    } else {
      strays.push(click)
    }
  }

  Division { storms, strays }
}

pub spec fn copies(click: Click, clicks: [Click]) -> Int { clicks.count(each => each == click) }

pub spec fn times_listed(click: Click, storms: [Storm], strays: [Click]) -> Int {
  storms.sum(storm => copies(click, storm.clicks)) + copies(click, strays)
}

// The clicks may come in any order. The storms, their clicks and the strays are in order of time.
pub fn divide(clicks: [Click], gap: Gap, lead: Lead) -> Division {
  require lead <= gap  // Otherwise two storms could both want a click.

  // No click is lost, made up or counted twice.
  claim every click: Click {
    times_listed(click, result.storms, result.strays) == copies(click, clicks)
  }

  // A storm starts with rain, and holds only clicks from its own span and lead.
  claim every storm in result.storms { clicks.has(Click { time: storm.span.start, source: :top }) }
  claim every storm in result.storms {
    every click in storm.clicks { holds(storm.span, lead, click.time) }
  }

  // Rain is never stray, and nor is any click during a storm, or a drip within the gap after it.
  claim every stray in result.strays { stray.source is not :top }
  claim every stray in result.strays {
    every storm in result.storms {
      not holds(storm.span, lead, stray.time) and not is_cut_off(stray, storm.span, gap)
    }
  }

  // No storm begins while another is still dripping, or within the gap after that.
  claim every j, later in result.storms {
    every i in 0..j { later.span.start - result.storms[i].span.end > gap }
  }

  // Showers with a longer quiet between them stay apart, even if a blocked funnel ticks through it.
  claim every storm in result.storms { is_unbroken(storm.span, clicks, gap) }

  in_order = clicks.sorted_by(click => click.time)
  share_out(in_order, find_spans(in_order, gap), lead)
}

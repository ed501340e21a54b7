// Divides clicks into storms and strays.

// The gauge that a click came from. Those below the canopy are numbered from 0.
pub type Source = top | ground(Size)

pub data Click { time: Moment, source: Source }

// A stretch of time that includes both of its ends.
pub data Span { start: Moment, end: Moment }

// The span runs from the first click of the rain to the last click of the rain or its dripping.
pub data Storm { span: Span, clicks: List<Click> }

pub data Division { storms: List<Storm>, strays: List<Click> }

// The longest time without a click that doesn't end a storm.
pub type Gap = Duration where it > 0s, "must be more than 0s"

// Only rain starts a storm, but a click from above or below keeps it going. So a shower that begins
// while the last one is still dripping joins that storm.
fn find_spans(clicks: [Click], gap: Gap) -> List<Span> {
  var spans = List<Span>()
  for click in clicks {
    if spans.size > 0 and click.time - spans[spans.size - 1].end <= gap {
      spans[spans.size - 1].end = click.time
    } else if click.source is :top {
      spans.push(Span { start: click.time, end: click.time })
    }
  }

  spans
}

// Gives each click to the storm whose span holds it, whatever the order of clicks that tie.
pub fn divide(clicks: [Click], gap: Gap) -> Division {
  require every i in 1..clicks.size { clicks[i - 1].time <= clicks[i].time }

  var storms = find_spans(clicks, gap).map(span => Storm { span, clicks: [] })
  var strays = List<Click>(), current = 0
  for click in clicks {
    while current < storms.size and storms[current].span.end < click.time { current += 1 }
    if current < storms.size and storms[current].span.start <= click.time {
      storms[current].clicks.push(click)
    } else {
      strays.push(click)
    }
  }

  Division { storms, strays }
}

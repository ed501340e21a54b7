// Stretches of time.

// It includes both of its ends.
pub data Span { start: Moment, end: Moment }

pub fn instant(time: Moment) -> Span {
  claim result.start == time and result.end == time

  Span { start: time, end: time }
}

// Spans that are in order and don't touch, so that they can be searched quickly.
pub type Timeline { pub readonly spans: List<Span> }
  claim every span in @spans { span.start <= span.end }
  claim every j in 0..@spans.size {
    every i in 0..j { @spans[i].end < @spans[j].start }
  }

pub fn Timeline.new() -> Timeline { Timeline { spans: [] } }

// Adds a span at the end. It joins the last one if it starts within the gap of that one's end.
pub fn Timeline.add(edit self, span: Span, gap: Duration) {
  require span.start <= span.end, gap >= 0s
  require @spans.is_empty() or @spans[@spans.size - 1].end <= span.start

  if @spans.size > 0 and span.start - @spans[@spans.size - 1].end <= gap {
    @spans[@spans.size - 1].end = span.end
  } else {
    @spans.push(span)
  }
}

// Groups times, which are in order, into runs that have no pause longer than the gap.
pub fn runs_of(times: [Moment], gap: Duration) -> Timeline {
  require gap >= 0s
  proved require times.is_sorted()
  claim are_runs_of(result.spans, times, gap)

  var runs = Timeline.new()
  for at, time in times {
    invariant if runs.spans.last() is some(last) {
      at > 0 and last.end == times[at - 1]
    } else {
      at == 0
    }

    runs.add(instant(time), gap)
  }

  runs
}

// Whether the spans overlap, or the pause between them is at most the margin. With the gap as the
// margin, this is what "within the gap" means.
pub spec fn are_near(one: Span, other: Span, margin: Duration) -> Bool {
  one.start - other.end <= margin and other.start - one.end <= margin
}

pub spec fn is_near_any(span: Span, others: [Span], margin: Duration) -> Bool {
  any other in others { are_near(span, other, margin) }
}

// Whether any of the spans overlaps this one, or comes within the margin on either side of it.
pub fn Timeline.is_near(self, span: Span, margin: Duration) -> Bool {
  claim result == is_near_any(span, @spans, margin)

  first_not_over = @spans.partition_point(each => span.start - each.end > margin)
  @spans.get(first_not_over) is some(next) and next.start - span.end <= margin
}

pub spec fn covers(spans: [Span], time: Moment) -> Bool {
  any span in spans { span.start <= time <= span.end }
}

pub fn Timeline.span_at(self, time: Moment) -> Span? {
  claim (result is not none) == covers(@spans, time)
  claim every span in @spans { (result == span) == (span.start <= time <= span.end) }

  span = try @spans.get(@spans.partition_point(each => each.end < time))
  if span.start <= time { span } else { none }
}

pub spec fn overlaps(spans: [Span], start: Moment, end: Moment) -> Bool {
  any span in spans { span.start <= end and start <= span.end }
}

// Whether one of the times is in the span, or the span lies in a pause that's at most the gap.
pub spec fn is_in_a_run(start: Moment, end: Moment, times: [Moment], gap: Duration) -> Bool {
  any earlier in times {
    any later in times { earlier <= end and start <= later and later - earlier <= gap }
  }
}

pub spec fn are_runs_of(runs: [Span], times: [Moment], gap: Duration) -> Bool {
  every span: Span {
    if span.start <= span.end {
      overlaps(runs, span.start, span.end) == is_in_a_run(span.start, span.end, times, gap)
    }
  }
}

// Whether the time is in a part, or in a pause between two that's at most the gap.
pub spec fn is_bridged(time: Moment, parts: [Span], gap: Duration) -> Bool {
  any earlier in parts {
    any later in parts {
      earlier.start <= time <= later.end and later.start - earlier.end <= gap
    }
  }
}

spec fn are_all_within(parts: [Span], wholes: [Span]) -> Bool {
  every part in parts {
    any whole in wholes { whole.start <= part.start and part.end <= whole.end }
  }
}

pub spec fn is_join_of(joined: [Span], parts: [Span], gap: Duration) -> Bool {
  are_all_within(parts, joined)
    and (every j in 0..joined.size {
      every i in 0..j { joined[j].start - joined[i].end > gap }
    })
    and every time: Moment {
      if covers(joined, time) { is_bridged(time, parts, gap) }
    }
}

// Joins the spans that overlap or come within the gap of each other. They may be in any order.
pub fn join(parts: [Span], gap: Duration) -> Timeline {
  require gap >= 0s
  proved require every part in parts { part.start <= part.end }
  claim is_join_of(result.spans, parts, gap)
  claim if gap == 0s {
    every time: Moment { covers(result.spans, time) == covers(parts, time) }
  }

  var in_order = copy parts, joined = List<Span>()
  in_order.sort_by_int(part => part.start.micros())
  for at, part in in_order {
    invariant are_all_within(in_order[..at], joined)
    invariant every whole in joined {
      whole.start <= whole.end
        and at > 0
        and whole.start <= in_order[at - 1].start
        and any each in parts { each.end == whole.end }
    }

    if joined.size > 0 and part.start - joined[joined.size - 1].end <= gap {
      joined[joined.size - 1].end = max(joined[joined.size - 1].end, part.end)
    } else {
      joined.push(part)
    }
  }

  Timeline { spans: joined }
}

// Lemmas for the claim of `possible_showers`.
part of ground_funnels

// Whether the parts hold every time at which the top gauge may have clicked, and only showers.
spec fn are_parts_of_showers(parts: [Span], top: [Moment], log: [Outage], gap: Duration) -> Bool {
  (every time: Moment {
    if may_have_clicked(time, top, log) { covers(parts, time) }
  })
    and every time: Moment {
      if covers(parts, time) { is_in_a_shower(time, top, log, gap) }
    }
}

proof fn parts_of_showers(runs: [Span], out: [Span], top: [Moment], log: [Outage], gap: Duration) {
  require spans.are_runs_of(runs, top, gap), are_outages_of(out, :top, log), gap >= 0s
  claim are_parts_of_showers(runs + out, top, log, gap)

  prove every time: Moment {
    every start in top {
      every end in top {
        if start <= time <= end and end - start <= gap {
          is_shower_pause(Span { start, end }, time, top, log, gap)
        }
      }
    }
  }
}

// A short pause between two times in showers is in a shower too.
proof fn fills_pause(pause: Span, time: Moment, top: [Moment], log: [Outage], gap: Duration) {
  require is_in_a_shower(pause.start, top, log, gap), is_in_a_shower(pause.end, top, log, gap)
  require pause.start <= time <= pause.end, pause.end - pause.start <= gap
  claim is_in_a_shower(time, top, log, gap)

  prove every before: Span {
    every after: Span {
      if is_shower_pause(before, pause.start, top, log, gap)
          and is_shower_pause(after, pause.end, top, log, gap) {
        is_shower_pause(before, time, top, log, gap)
          or is_shower_pause(after, time, top, log, gap)
          or is_shower_pause(Span { start: before.end, end: after.start }, time, top, log, gap)
      }
    }
  }
}

proof fn join_into_showers(
  joined: [Span],
  parts: [Span],
  top: [Moment],
  log: [Outage],
  gap: Duration,
) {
  require spans.is_join_of(joined, parts, gap), gap >= 0s
  require every each in parts { each.start <= each.end }
  require every each in joined { each.start <= each.end }
  require are_parts_of_showers(parts, top, log, gap)

  claim are_showers_of(joined, top, log, gap)

  prove every time: Moment {
    every earlier in parts {
      every later in parts {
        if earlier.start <= time <= later.end and later.start - earlier.end <= gap {
          is_in_a_shower(time, top, log, gap)
        }
      }
    }
  } by {
    if earlier.end < time < later.start {
      fills_pause(Span { start: earlier.end, end: later.start }, time, top, log, gap)
    }
  }
}

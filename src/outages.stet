// Joins down seconds into outages, and bounds each one.
//
// The bounds come from doing that twice: once as if every unknown second was up, and once as if it
// was down. More down seconds can only widen an episode, so the truth lies between the two.
import ./span { Length, Span }
import ./timeline { Stretch, Timeline, total }
import ./vote { State }

type Case = best | worst

table is_down(state: State, case: Case) -> Bool {
  :down    | _      => true
  :unknown | :worst => true
  _        | _      => false
}

// `down` leaves out the recoveries inside the span. It has flapped if any second inside was up.
data Episode { span: Span, down: Length, has_flapped: Bool = false }

spec fn are_apart(episodes: [Episode], flap_window: Int) -> Bool {
  every i in 0..episodes.size {
    every j in 0..i { episodes[i].span.start - episodes[j].span.end > flap_window }
  }
}

spec fn is_down_at(timeline: Timeline, case: Case, second: Int) -> Bool {
  timeline.is_at(second, :down) or (case == :worst and timeline.is_at(second, :unknown))
}

spec fn is_down_soon(second: Int, flap_window: Int, was_down: fn(Int) -> Bool) -> Bool {
  any later in second..=second + flap_window { was_down(later) }
}

// Whether the span begins and ends with a down second, and has no recovery that's too long.
spec fn is_unbroken(span: Span, flap_window: Int, was_down: fn(Int) -> Bool) -> Bool {
  was_down(span.start)
    and was_down(span.end - 1)
    and every second in span.start..span.end { is_down_soon(second, flap_window, was_down) }
}

// Whether the span is one whole outage, if `was_down` says which seconds were down.
pub spec fn is_outage(span: Span, flap_window: Int, was_down: fn(Int) -> Bool) -> Bool {
  is_unbroken(span, flap_window, was_down)
    and every second in span.start - flap_window - 1..=span.end + flap_window {
      if was_down(second) { span.start <= second < span.end }
    }
}

spec fn is_ever_up(stretches: [Stretch], start: Int, end: Int) -> Bool {
  any each in stretches { each.state == :up and start <= each.span.start < end }
}

fn episodes(timeline: Timeline, case: Case, flap_window: Length) -> List<Episode> {
  claim are_apart(result, flap_window)
  claim every stretch in timeline.stretches {
    if is_down(stretch.state, case) {
      any episode in result { episode.span.covers(stretch.span) }
    }
  }

  claim every each in result {
    is_outage(each.span, flap_window, second => is_down_at(timeline, case, second))
  }

  claim every each in result {
    each.has_flapped == is_ever_up(timeline.stretches, each.span.start, each.span.end)
  }

  claim if case == :best {
    result.sum(each => each.down) == total(timeline.stretches, :down)
  }

  var found = List<Episode>(), has_recovered = false
  for at, stretch in timeline.stretches {
    invariant every each in found {
      at > 0 and each.span.end <= timeline.stretches[at - 1].span.end
    }

    invariant every each in found {
      is_unbroken(each.span, flap_window, second => is_down_at(timeline, case, second))
    }

    invariant every each in found {
      each.has_flapped == is_ever_up(timeline.stretches, each.span.start, each.span.end)
    }

    invariant if found.last() is some(last) {
      has_recovered == is_ever_up(timeline.stretches[..at], last.span.end, timeline.period.end)
    }

    invariant if case == :best {
      found.sum(each => each.down) == total(timeline.stretches[..at], :down)
    }

    if stretch.state is :up { has_recovered = true }
    if not is_down(stretch.state, case) { continue }
    if edit found.last() is some(last) and stretch.span.start - last.span.end <= flap_window {
      last.span.end = stretch.span.end
      last.down += stretch.span.length()
      if has_recovered { last.has_flapped = true }
    } else {
      found.push(Episode { span: stretch.span, down: stretch.span.length() })
    }

    has_recovered = false
  }

  found
}

// Outages that may be one and the same have the same `longest`.
pub data Outage { shortest: Span, longest: Span, down: Length, has_flapped: Bool }
  where longest.covers(shortest)

// Goes by the longest length, so that an outage that may have been long is never folded away. One
// that reaches an edge of the period may have been longer still.
pub fn Outage.is_brief(self, period: Span, limit: Length) -> Bool {
  @longest.length() < limit and period.start < @longest.start and @longest.end < period.end
}

// Every down second is in an outage, and is counted once.
spec fn hold_every_down_second(found: [Outage], timeline: Timeline) -> Bool {
  found.sum(outage => outage.down) == total(timeline.stretches, :down)
    and every stretch in timeline.stretches {
      if stretch.state == :down {
        any outage in found { outage.shortest.covers(stretch.span) }
      }
    }
}

// Outages are in order, and rapid flapping never makes two.
spec fn are_separate(found: [Outage], flap_window: Length) -> Bool {
  every i in 0..found.size {
    every j in 0..i {
      found[i].shortest.start - found[j].shortest.end > flap_window
    }
  }
}

// Whether `longest` is `inside`, and any recovery between that and an edge of the period that's too
// short to end an outage.
spec fn reaches_edges(
  longest: Span,
  inside: Span,
  period: Span,
  padded: Span,
  flap_window: Length,
) -> Bool {
  may_begin_before = inside.start - padded.start <= flap_window
  may_end_after = padded.end - inside.end <= flap_window
  longest.start == (if may_begin_before { period.start } else { inside.start })
    and longest.end == (if may_end_after { period.end } else { inside.end })
}

// The bounds are the outage itself if no unknown second was down, and if every one was.
spec fn has_tight_bounds(
  outage: Outage,
  timeline: Timeline,
  padded: Span,
  flap_window: Length,
) -> Bool {
  is_outage(outage.shortest, flap_window, second => is_down_at(timeline, :best, second))
    and any inside: Span {
      inside.covers(outage.shortest)
        and is_outage(inside, flap_window, second => is_down_at(timeline, :worst, second))
        and reaches_edges(outage.longest, inside, timeline.period, padded, flap_window)
    }
}

spec fn notes_flapping(outage: Outage, timeline: Timeline) -> Bool {
  outage.has_flapped == is_ever_up(timeline.stretches, outage.shortest.start, outage.shortest.end)
}

pub spec fn are_outages_of(
  found: [Outage],
  timeline: Timeline,
  padded: Span,
  flap_window: Length,
) -> Bool {
  hold_every_down_second(found, timeline)
    and are_separate(found, flap_window)
    and every outage in found {
      has_tight_bounds(outage, timeline, padded, flap_window) and notes_flapping(outage, timeline)
    }
}

// A recovery that lasts no longer than `flap_window` doesn't end an outage. `padded` is the period
// and the up seconds that adjoin it. Anything beyond that may have been down.
pub fn find(timeline: Timeline, padded: Span, flap_window: Length) -> List<Outage> {
  claim are_outages_of(result, timeline, padded, flap_window)

  widest = episodes(timeline, :worst, flap_window)
  episodes(timeline, :best, flap_window).map(episode => {
    around = widest.partition_point(each => each.span.end <= episode.span.start)
    Episode { span: shortest, down, has_flapped } = episode

    // So the `where` of Outage never fails.
    prove around < widest.size and widest[around].span.covers(shortest)
    longest = reach_edges(widest[around].span, timeline.period, padded, flap_window)
    outage = Outage { shortest, longest, down, has_flapped }
    prove has_tight_bounds(outage, timeline, padded, flap_window)
    outage
  })
}

fn reach_edges(inside: Span, period: Span, padded: Span, flap_window: Length) -> Span {
  require period.covers(inside)
  claim reaches_edges(result, inside, period, padded, flap_window)

  Span {
    start: if inside.start - padded.start <= flap_window { period.start } else { inside.start },
    end: if padded.end - inside.end <= flap_window { period.end } else { inside.end },
  }
}

// Whatever happened in the unknown seconds, and beyond `padded`, a real outage that meets one that
// was found is within its bounds, once it's cut off at the period's edges.
pub proof fn bounds_hold(
  found: [Outage],
  timeline: Timeline,
  padded: Span,
  flap_window: Length,
  was_down: fn(Int) -> Bool,
  real: Span,
) {
  require are_outages_of(found, timeline, padded, flap_window), padded.covers(timeline.period)
  require every second: Int {
    (if timeline.is_at(second, :down) { was_down(second) })
      and (if was_down(second) and padded.start <= second < padded.end {
        timeline.is_at(second, :down) or timeline.is_at(second, :unknown)
      })
  }

  require is_outage(real, flap_window, was_down)
  claim every outage in found {
    if real.overlaps(outage.shortest) {
      real.covers(outage.shortest)
        and outage.longest.start <= max(real.start, timeline.period.start)
        and min(real.end, timeline.period.end) <= outage.longest.end
    }
  } by {
    if real.overlaps(outage.shortest) {
      stays_within(
        outage.shortest,
        real,
        flap_window,
        second => is_down_at(timeline, :best, second),
        was_down,
      )
      prove every inside: Span {
        if inside.covers(outage.shortest)
            and is_outage(inside, flap_window, second => is_down_at(timeline, :worst, second)) {
          (inside.start - padded.start <= flap_window or inside.start <= real.start)
            and (padded.end - inside.end <= flap_window or real.end <= inside.end)
        }
      } by {
        if inside.covers(outage.shortest)
            and is_outage(inside, flap_window, second => is_down_at(timeline, :worst, second)) {
          stays_within(
            real,
            inside,
            flap_window,
            was_down,
            second => is_down_at(timeline, :worst, second),
          )
        }
      }
    }
  }
}

// If `inner` sticks out of `outer`, they disagree about a second that's near that end of `outer`.
proof fn stays_within(
  inner: Span,
  outer: Span,
  flap_window: Length,
  inner_down: fn(Int) -> Bool,
  outer_down: fn(Int) -> Bool,
) {
  require is_outage(inner, flap_window, inner_down), is_outage(outer, flap_window, outer_down)
  require inner.overlaps(outer)
  claim outer.start <= inner.start or any second in outer.start - flap_window - 1..outer.start {
    inner_down(second) and not outer_down(second)
  }

  claim inner.end <= outer.end or any second in outer.end..=outer.end + flap_window {
    inner_down(second) and not outer_down(second)
  }

  // `inner` has no long recovery, so it has a down second just past whichever end it crosses.
  if inner.end > outer.end { prove is_down_soon(outer.end, flap_window, inner_down) }
  if inner.start < outer.start - flap_window - 1 {
    prove is_down_soon(outer.start - flap_window - 1, flap_window, inner_down)
  }
}

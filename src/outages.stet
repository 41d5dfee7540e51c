// Joins down seconds into outages, and bounds each one.
//
// The bounds come from doing that twice: once as if every unknown second was up, and once as if it
// was down. More down seconds can only widen an episode, so the truth lies between the two.
import ./span { Length, Span }
import ./timeline { Timeline, total }
import ./vote { State }

type Case = best | worst

table is_down(state: State, case: Case) -> Bool {
  :down    | _      => true
  :unknown | :worst => true
  _        | _      => false
}

// `down` leaves out the recoveries inside the span. It has flapped if any second inside was up.
data Episode { span: Span, down: Length, has_flapped: Bool = false }

spec fn are_apart(episodes: [Episode], flap_window: Int) -> Bool {
  every i in 0..episodes.size {
    every j in 0..i { episodes[i].span.start - episodes[j].span.end > flap_window }
  }
}

fn episodes(timeline: Timeline, case: Case, flap_window: Length) -> List<Episode> {
  claim are_apart(result, flap_window)
  claim every stretch in timeline.stretches {
    if is_down(stretch.state, case) {
      any episode in result { episode.span.covers(stretch.span) }
    }
  }

  claim if case == :best {
    result.sum(each => each.down) == total(timeline.stretches, :down)
  }

  var found = List<Episode>(), has_recovered = false
  for at, stretch in timeline.stretches {
    invariant every each in found {
      at > 0 and each.span.end <= timeline.stretches[at - 1].span.end
    }

    invariant if case == :best {
      found.sum(each => each.down) == total(timeline.stretches[..at], :down)
    }

    if stretch.state is :up { has_recovered = true }
    if not is_down(stretch.state, case) { continue }
    if edit found.last() is some(last) and stretch.span.start - last.span.end <= flap_window {
      last.span.end = stretch.span.end
      last.down += stretch.span.length()
      if has_recovered { last.has_flapped = true }
    } else {
      found.push(Episode { span: stretch.span, down: stretch.span.length() })
    }

    has_recovered = false
  }

  found
}

// Outages that may be one and the same have the same `longest`.
pub data Outage { shortest: Span, longest: Span, down: Length, has_flapped: Bool }
  where longest.covers(shortest)

// A recovery that lasts no longer than `flap_window` doesn't end an outage.
pub fn find(timeline: Timeline, flap_window: Length) -> List<Outage> {
  // Every down second is in an outage, and is counted once.
  claim every stretch in timeline.stretches {
    if stretch.state == :down {
      any outage in result { outage.shortest.covers(stretch.span) }
    }
  }

  claim result.sum(outage => outage.down) == total(timeline.stretches, :down)

  // Outages are in order, and rapid flapping never makes two.
  claim every i in 0..result.size {
    every j in 0..i {
      result[i].shortest.start - result[j].shortest.end > flap_window
    }
  }

  widest = episodes(timeline, :worst, flap_window)
  episodes(timeline, :best, flap_window).map(episode => {
    around = widest.partition_point(each => each.span.end <= episode.span.start)
    Episode { span: shortest, down, has_flapped } = episode
    Outage { shortest, longest: widest[around].span, down, has_flapped }
  })
}

// Puts the steps together, and works out all that the report says.
import ./availability { Availability }
import ./broken { BrokenSpans }
import ./broken_rule { are_after_discounting, follows_rule }
import ./contracts { Contract }
import ./edges { is_padded }
import ./judgments { Judgment, is_judgment_of }
import ./outages { Outage, are_outages_of }
import ./series { Series }
import ./services { Service }
import ./span { Length, Span }
import ./timeline { Timeline, Totals, is_timeline_of, seconds_in, state_at }

pub data Figures {
  name: Text,
  totals: Totals,
  availability: Availability,
  outages: List<Outage>,
  judgment: Judgment?,  // none if the service has no target
}

// Whether these are the figures for the period, if `probes` are the results after discounting.
pub spec fn are_figures_of(
  figures: Figures,
  probes: [Series],
  period: Span,
  flap_window: Length,
) -> Bool {
  figures.totals.up == seconds_in(:up, probes, period.start, period.end)
    and figures.totals.down == seconds_in(:down, probes, period.start, period.end)
    and figures.totals.unknown == seconds_in(:unknown, probes, period.start, period.end)
    and figures.totals.up + figures.totals.down + figures.totals.unknown
      == period.end - period.start
    and figures.availability.is_rounded_from(figures.totals)
    and figures.outages.sum(outage => outage.down) == figures.totals.down
    and any line: Timeline {
      is_timeline_of(line, probes, period) and any padded: Span {
        is_padded(padded, probes, period, flap_window)
          and are_outages_of(figures.outages, line, padded, flap_window)
      }
    }
}

// Whether there's a judgment just if there's a contract, and it's the one that `probes` lead to.
pub spec fn is_judged(
  judgment: Judgment?,
  contract: Contract?,
  probes: [Series],
  period: Span,
) -> Bool {
  terms = contract else return judgment is none
  judgment is some(found)
    and is_judgment_of(found, terms, period, (at, state) => state_at(probes, at) == state)
}

fn Figures.new(
  name: Str,
  probes: [Series],
  period: Span,
  flap_window: Length,
  contract: Contract?,
) -> Figures {
  claim result.name == name and are_figures_of(result, probes, period, flap_window)
  claim is_judged(result.judgment, contract, probes, period)

  line = Timeline.new(probes, period)
  totals = line.totals()
  Figures {
    name,
    totals,
    availability: Availability(totals),
    outages: outages.find(line, edges.pad(probes, period, flap_window), flap_window),
    judgment: contract.map(terms => Judgment(line, terms)),
  }
}

pub data Analysis { period: Span, broken_spans: BrokenSpans, figures: List<Figures> }

// Whether each service has its figures, in order, from its own results after discounting.
pub spec fn is_analysis_of(
  analysis: Analysis,
  services: [Service],
  period: Span,
  flap_window: Length,
) -> Bool {
  analysis.period == period
    and follows_rule(services, analysis.broken_spans)
    and analysis.figures.size == services.size
    and every i, service in services {
      analysis.figures[i].name == service.name and any probes: List<Series> {
        are_after_discounting(services, service, probes)
          and are_figures_of(analysis.figures[i], probes, period, flap_window)
          and is_judged(analysis.figures[i].judgment, service.contract, probes, period)
      }
    }
}

pub fn Analysis.new(services: [Service], period: Span, flap_window: Length) -> Analysis {
  claim is_analysis_of(result, services, period, flap_window)

  broken_spans = broken.find(services)
  figures = services.map(service => {
    Figures(
      service.name,
      broken.after_discounting(service, broken_spans),
      period,
      flap_window,
      service.contract,
    )
  })

  Analysis { period, broken_spans, figures }
}

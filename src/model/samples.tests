// Draws the small worlds and plans on which the program and the model are compared.
import random
import ./rules { Model, Plan, Row, Terms, Window, probe_count, seconds, service_count }

// Each probe fails at a rate of its own, so that some are healthy and some fail everything.
pub fn random_model(seed: u64) -> Model {
  var rng = random.new(seed), rows = List<Row>()
  failure_rates = List.filled_by(probe_count, _ => [0, 0, 1, 3, 7, 10][rng.below(6)])
  for at in 0..seconds {
    for probe in 0..probe_count {
      for service in 0..service_count {
        if rng.below(3) > 0 { continue }
        rows.push(Row { probe, service, at, passed: rng.below(10) >= failure_rates[probe] })
      }
    }
  }

  Model { rows, intervals: List.filled_by(probe_count * service_count, _ => 1 + rng.below(5)) }
}

// Each service has one probe, which reports in most seconds and has stray failures. That gives
// several short outages clear of the period's edges, which random_model seldom does.
pub fn model_with_blips(seed: u64) -> Model {
  var rng = random.new(seed), rows = List<Row>()
  for at in 0..seconds {
    for service in 0..service_count {
      if rng.below(8) == 0 { continue }
      rows.push(Row { probe: service, service, at, passed: rng.below(4) > 0 })
    }
  }

  Model { rows, intervals: List.filled(probe_count * service_count, 1) }
}

// Each target is at or just above a share that so few seconds can have, where rounding would show.
pub fn random_plan(seed: u64) -> Plan {
  var rng = random.new(~seed), plan = Plan {}
  for service in reverse rng.below(2)..service_count {
    whole = 1 + rng.below(seconds)
    target = min(rng.below(whole + 1) * 10_000_000 / whole + rng.below(2), 10_000_000)
    allowance: Int? = if rng.below(2) == 0 { none } else { rng.below(7) }
    plan.terms.push(Terms { service, target, allowance })
  }

  for _ in 0..rng.below(7) {
    service: Int? = if rng.below(3) == 0 { none } else { rng.below(service_count) }
    from = rng.below(seconds)
    to = from + 1 + rng.below(if rng.below(3) == 0 { seconds } else { 3 })
    plan.windows.push(Window { service, from, to })
  }

  plan
}

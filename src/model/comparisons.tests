// Compares the program with the slow model.
import /src/broken
import /src/series { Result, Series }
import /src/services { Check, Service }
import /src/span { Span }
import /src/timeline { Timeline, states_of }
import ./rules { Model, probe_count, seconds, service_count }
import ./samples { random_model }

fn evidence(model: Model, service: Int) -> Service {
  checks = List.filled_by(probe_count, probe => {
    results = model.rows.reversed()
      .filter(row => row.probe == probe and row.service == service)
      .map(row => Result { at: row.at, outcome: if row.passed { :passed } else { :failed } })
    Check { probe: "{probe}", series: Series.new(model.interval(probe, service), 0, results) }
  })

  Service { name: "{service}", checks }
}

test "every second's state matches the model" {
  var worlds_with_discounts = 0
  for seed in 0..400 {
    model = random_model(u64(seed))
    trusted = model.trusted()
    if trusted.rows.any(row => not row.has_vote) { worlds_with_discounts += 1 }
    all = List.filled_by(service_count, service => evidence(model, service))
    for at, service in all {
      line =
        Timeline.new(broken.trusted(service, broken.find(all)), Span { start: 0, end: seconds })
      expect (seed, states_of(line))
        == (seed, List.filled_by(seconds, second => trusted.state(at, second)))
    }
  }

  expect 100 < worlds_with_discounts < 350  // Both kinds of world get a fair trial.
}

// Compares the program with the slow model.
import random
import server/scenarios
import /src/broken
import /src/command/setup { refusal }
import /src/series { Result, Series }
import /src/services { Check, Service }
import /src/span { Span }
import /src/timeline { Timeline, states_of }
import ./rules { Model, probe_count, seconds, service_count }
import ./samples { model_with_blips, random_model, random_plan }
import ./trial { Layout, Trial, plain_lines }

fn evidence(model: Model, service: Int) -> Service {
  checks = List.filled_by(probe_count, probe => {
    results = model.rows.reversed()
      .filter(row => row.probe == probe and row.service == service)
      .map(row => Result { at: row.at, outcome: if row.passed { :passed } else { :failed } })
    Check { probe: "{probe}", series: Series.new(model.interval(probe, service), 0, results) }
  })

  Service { name: "{service}", checks }
}

test "every second's state matches the model" {
  var worlds_with_discounts = 0
  for seed in 0..400 {
    model = random_model(u64(seed))
    voting = model.after_discounting()
    if voting.rows.any(row => not row.has_vote) { worlds_with_discounts += 1 }
    all = List.filled_by(service_count, service => evidence(model, service))
    for at, service in all {
      line = Timeline.new(broken.after_discounting(service, broken.find(all)), Span {
        start: 0,
        end: seconds,
      })

      expect (seed, states_of(line))
        == (seed, List.filled_by(seconds, second => voting.state(at, second)))
    }
  }

  expect 100 < worlds_with_discounts < 350  // Both kinds of world get a fair trial.
}

// ## Whole reports

type Few = Int where 0 <= it <= 3

test "the whole report matches the model" (seed: u64, grace: Few, flap: Few, trimmed: (Few, Few))
    with scenarios {
  trial = Trial {
    seed,
    world: random_model(seed),
    period: Span { start: trimmed.0, end: seconds - trimmed.1 },
    grace,
    flap,
    layout: Layout { results: 2, is_piped: true },
  }

  expect plain_lines(trial.report()) == trial.expected_lines()
}

test "the whole report matches the model, with targets and maintenance" with scenarios {
  set_time_limit(120s)
  var reports = ""
  for number in 0..300 {
    seed = u64(number)
    trial = Trial {
      seed,
      world: random_model(seed),
      plan: random_plan(seed),
      period: Span { start: number % 4, end: seconds - number % 5 },
      flap: number % 3,
      layout: Layout { is_piped: true },
    }

    report = trial.report()
    expect (seed, plain_lines(report)) == (seed, trial.expected_lines())
    reports.add(report)
  }

  // Each verdict gets a fair trial, and so does the note.
  for words in ["  met  ", "  missed  ", "  undecided  ", "  excused  ", "time is excused"] {
    expect reports.count(words) >= 10
  }
}

// Adds up the seconds that a service's list counts as down, in a report on less than a minute.
fn listed_down(text: Str, service: Str) -> Int {
  list = text.cut_text("Outages of {service}:\n").1 else return 0
  list.cut_text("\n\n").0
    .lines()
    .filter_map(line => line.cut_text(", with ").1)
    .sum(rest => rest.cut('s').0.to_int() else panic("a length is in seconds"))
}

test "--brief matches the model, changes only the lists and loses no down time" with scenarios {
  set_time_limit(120s)
  var reports = ""
  for number in 0..300 {
    seed = u64(number)
    trial = Trial {
      seed,
      world: if number < 150 { random_model(seed) } else { model_with_blips(seed) },
      plan: random_plan(seed),
      period: Span { start: number % 2, end: seconds },
      flap: number % 3,
      brief: 1 + number % 13,
    }

    folded = trial.report()
    expect (seed, plain_lines(folded)) == (seed, trial.expected_lines())
    unfolded = Trial { ..trial, brief: none }.report()
    expect folded.cut_text("\nOutages").0 == unfolded.cut_text("\nOutages").0

    first_table = plain_lines(folded.cut_text("Against targets").0)
    for row in first_table[2..] {
      [service, _, _, _, down, _] = row.words().list() else panic("a row has six cells")
      expect down.to_int() == listed_down(folded, service)
    }

    reports.add(folded)
  }

  // One brief outage gets a fair trial, and so do several, and the note.
  for words in ["brief outages: 1", "brief outages: 2", "of that down time"] {
    expect reports.count(words) >= 10
  }
}

test "however the rows are dealt out to files, a report leaves out none that's named" (
  seed: u64,
  extra: (Few, Few, Few),
) with scenarios {
  set_time_limit(120s)
  layout = Layout { results: 1 + extra.0, targets: 1 + extra.1, maintenance: 1 + extra.2 }
  trial = Trial { seed, world: random_model(seed), plan: random_plan(seed), layout }

  // The checks have to be named first.
  var setup = trial.setup(), rng = random.new(seed)
  rng.shuffle(edit setup.named[1..])
  expect plain_lines(setup.run(trial.options()).stdout) == trial.expected_lines()
  for at, file in setup.files {
    var lacking = copy setup
    lacking.files.remove(at)
    expect lacking.run(trial.options()) == refusal(2, "\"{file.name}\": no such file or folder")
  }
}

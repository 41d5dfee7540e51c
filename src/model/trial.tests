// One use of the whole command on a model's world, and the report that it should print.
import /src/command/setup { Setup }
import /src/span { Span }
import ./files { checks_file, deal, maintenance_file, results_file, targets_file }
import ./report { report_lines }
import ./rules { Model, Plan, seconds }

// The lengths are in seconds.
pub data Trial {
  seed: u64,
  world: Model,
  plan: Plan? = none,
  period: Span = Span { start: 0, end: seconds },
  grace: Int = 0,
  flap: Int = 0,
  brief: Int? = none,
  layout: Layout = Layout {},
}

// How many files the rows of each kind are dealt out to. If `is_piped`, the first lot of results
// goes to standard input.
pub data Layout { results: Int = 1, targets: Int = 1, maintenance: Int = 1, is_piped: Bool = false }

pub fn Trial.setup(self) -> Setup {
  var setup = Setup {}.with_checks(checks_file(@world))
  for at, text in deal(results_file(@world, @seed), @layout.results) {
    setup = if at == 0 and @layout.is_piped {
      setup.with_piped_results(text)
    } else {
      setup.with_results(text, "results{at}.csv")
    }
  }

  if @plan is some(plan) {
    for at, text in deal(targets_file(plan), @layout.targets) {
      setup = setup.with_targets(text, "targets{at}.csv")
    }

    for at, text in deal(maintenance_file(plan), @layout.maintenance) {
      setup = setup.with_maintenance(text, "maintenance{at}.csv")
    }
  }

  setup.during("{Moment.from_seconds(@period.start)}", "{Moment.from_seconds(@period.end)}")
}

pub fn Trial.options(self) -> Text {
  brief = @brief.map(limit => " --brief {limit}s") else ""
  "--grace {@grace}s --flap {@flap}s{brief}"
}

// Returns what the command prints.
pub fn Trial.report(self) -> Text { @setup().run(@options()).stdout }

pub fn Trial.expected_lines(self) -> List<Text> {
  report_lines(@world.with_grace(@grace), @period, @flap, @plan else Plan {}, @brief else 0)
}

// Returns the lines as the model has them, with single spaces and no blank ones.
pub fn plain_lines(text: Str) -> List<Text> {
  text.lines().filter(line => not line.is_blank()).map(line => line.words().list().join(" "))
}

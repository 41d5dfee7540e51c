// Writes a model's world and plan as the files that the program reads.
import random
import ./report { percent }
import ./rules { Model, Plan, probe_count, service_count }

pub fn checks_file(model: Model) -> Text {
  var text = "probe,service,interval\n"
  for probe in 0..probe_count {
    for service in 0..service_count {
      text.add("p{probe},s{service},{model.interval(probe, service)}s\n")
    }
  }

  text
}

// The rows are out of order. Some are repeated, and some failures have a pass in their second.
pub fn results_file(model: Model, seed: u64) -> Text {
  var rng = random.new(seed), lines = List<Text>()
  for row in model.rows {
    for repeat in 0..1 + rng.below(2) {
      outcome = if row.passed or (repeat > 0 and rng.below(2) == 0) { "pass" } else { "fail" }
      lines.push(
        "1970-01-01T00:00:{row.at.zero_pad(2)}.{rng.below(10)}Z,p{row.probe},s{row.service},{outcome}\n"
      )
    }
  }

  rng.shuffle(edit lines)
  "time,probe,service,result\n" + lines.join("")
}

pub fn targets_file(plan: Plan) -> Text {
  var text = "service,target,allowance\n"
  for each in plan.terms {
    allowance = each.allowance.map(limit => "{limit}s") else ""
    text.add("s{each.service},{percent(each.target)},{allowance}\n")
  }

  text
}

pub fn maintenance_file(plan: Plan) -> Text {
  var text = "service,from,to\n"
  for each in plan.windows {
    name = each.service.map(service => "s{service}") else "*"
    text.add(
      "{name},{Moment.from_seconds(each.from) + 900ms},{Moment.from_seconds(each.to) + 600ms}\n"
    )
  }

  text
}

// Deals a file's rows out to as many as `count` files, each with the header and at least one row.
// A file that has no rows stays whole.
pub fn deal(text: Str, count: Int) -> List<Text> {
  lines = text.lines()
  var files = List.filled((lines.size - 1).clamp(1, count), "{lines[0]}\n")
  for at, row in lines[1..] { files[at % files.size].add("{row}\n") }
  files
}

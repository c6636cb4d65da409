import ./fixtures { week_3 }

fn refusal(from: Str, to: Str) -> Text {
  _ = parse(week_3().replace(from, to)) catch e { return "{e}" }
  "accepted"
}

test "the demo assignment is read" {
  assignment = parse(week_3())
  expect assignment.name == "week-3" and assignment.exercises.size == 2
  expect assignment.exercises[1].design == :bootstrap(BootstrapDesign {
    sample: Population { name: "commutes", size: 8, mean: 32, sd: 5.5 },
    confidence: 95,
  })
}

test "a mistake in a template is refused, with its place" {
  expect refusal(`"size": 6`, `"size": 1`).contains("exercises[0].design.first.size")
  expect refusal(`"sd": 5.5`, `"sd": 0`).contains("exercises[1].design.sample.sd")
  expect refusal(`"mean": 21`, `"mean": 21.005`).contains("exercises[0].design.second.mean")
  expect refusal(`9999`, `0`).contains("exercises[0].resamples")
  expect refusal(`"confidence": 95`, `"confidence": 100`).contains("exercises[1].design.confidence")
  expect refusal(`"greater"`, `"bigger"`).contains("exercises[0].design.alternative")
  expect refusal(`"confidence": 95`, `"confidence": 95, "level": 9`)
    .contains("line 22: the name at column 27")
  expect refusal(`"week-3"`, `" "`).contains("can't be blank")
}

test "an assignment needs exercises, each with a number of its own" {
  expect refusal(`"number": 2`, `"number": 1`).contains("two exercises with the same number")
  expect refusal(week_3(), `{"name": "a", "exercises": []}`).contains("needs an exercise")
}

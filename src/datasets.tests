import ./fixtures { week_3 }

test "a seed always gives the same data, in groups of the template's sizes" (bits: u64) {
  seed = Seed(bits)
  exercises = templates.parse(week_3()).exercises
  expect generate(exercises[0], seed) == generate(exercises[0], seed)
  expect generate(exercises[0], seed) != generate(exercises[0], Seed(bits +% 1))
  expect generate(exercises[0], seed).sorted_groups().map(group => group.size) == [6, 5]
  expect generate(exercises[1], seed).sorted_groups().map(group => group.size) == [8]
}

test "a large sample has the template's mean and spread, and a normal shape" {
  var draws = Seed(1).data_draws()
  population = Population { name: "", size: 20_000, mean: -50, sd: 10 }
  offsets = draw_sample(population, edit draws).values.map(value => F64(value) + 50.0)

  // Each bound is about four standard errors wide.
  expect (offsets.sum() / 20_000.0).abs() < 0.3
  expect 9.8 < (offsets.sum(offset => offset * offset) / 20_000.0).sqrt() < 10.2
  expect 13_350 < offsets.count(offset => offset.abs() < 10.0) < 13_900
}

test "a value is within six standard deviations" (population: Population, seed: Seed) {
  var draws = seed.data_draws()
  expect (draw_value(population, edit draws) - population.mean).abs() <= population.sd * 6
}

test "a dataset doesn't give away the true mean or spread" {
  for template in templates.parse(week_3()).exercises {
    written = json.encode(generate(template, Seed(1)))
    expect not written.contains(`"mean"`) and not written.contains(`"sd"`)
  }
}

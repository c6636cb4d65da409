// Draws a student's data from a template. It uses integers only, so that a seed gives the same
// data on every machine.
import json { Json }
import ./seeds { Draws, ExerciseNumber, Seed }
import ./templates { Alternative, Hundredths, Percent, Population, ResampleCount, Template }

// A value is never more than six standard deviations from its mean.
pub type Value = Hundredths where -7_000_000_000 <= it <= 7_000_000_000
pub type Values = List<Value> where 2 <= it.size <= 100_000

// In hundredths.
pub spec fn total(values: [Value]) -> Int { values.sum(value => value.units) }

pub proof fn total_is_bounded(values: Values) {
  claim -700_000_000_000 * values.size <= total(values) <= 700_000_000_000 * values.size
}

pub data Sample { name: Text, values: Values }

pub data PermutationData { first: Sample, second: Sample, alternative: Alternative }
pub data BootstrapData { sample: Sample, confidence: Percent }

pub type Data = permutation(PermutationData) | bootstrap(BootstrapData)
pub Data is Json { tag = :member("type") }

// One exercise as a student sees it. Its answer depends on nothing but this and the seed.
pub data Dataset is Json {
  number: ExerciseNumber,
  question: Text,
  resamples: ResampleCount,
  data: Data,
}

pub fn generate(template: Template, seed: Seed) -> Dataset uses nothing {
  claim never panics
  claim result.follows(template)

  var draws = seed.data_draws()
  drawn: Data = match template.design {
    :permutation(design) => {
      first = draw_sample(design.first, edit draws)
      second = draw_sample(design.second, edit draws)
      :permutation(PermutationData { first, second, alternative: design.alternative })
    }
    :bootstrap(design) => {
      sample = draw_sample(design.sample, edit draws)
      :bootstrap(BootstrapData { sample, confidence: design.confidence })
    }
  }

  Dataset {
    number: template.number,
    question: template.question,
    resamples: template.resamples,
    data: drawn,
  }
}

// All but the values is copied from the template, so nothing else can depend on the seed. Whole
// records are compared, so that a new field has to be accounted for here.
pub spec fn Dataset.follows(self, template: Template) -> Bool {
  self == Dataset {
    number: template.number,
    question: template.question,
    resamples: template.resamples,
    data: @data,
  }
    and match (@data, template.design) {
      (:permutation(groups), :permutation(design)) => {
        groups == PermutationData {
          first: groups.first,
          second: groups.second,
          alternative: design.alternative,
        }
          and groups.first.is_from(design.first)
          and groups.second.is_from(design.second)
      }
      (:bootstrap(group), :bootstrap(design)) => {
        group == BootstrapData { sample: group.sample, confidence: design.confidence }
          and group.sample.is_from(design.sample)
      }
      else => false
    }
}

spec fn Sample.is_from(self, population: Population) -> Bool {
  self == Sample { name: population.name, values: @values }
    and @values.size == population.size
    and every value in @values { is_in_reach(value, population) }
}

spec fn is_in_reach(value: Value, population: Population) -> Bool {
  -6 * population.sd.units <= value.units - population.mean.units <= 6 * population.sd.units
}

fn draw_sample(population: Population, edit draws: Draws) -> Sample {
  claim result.is_from(population)

  var values = List<Value>()
  for _ in 0..population.size { values.push(draw_value(population, edit draws)) }
  Sample { name: population.name, values }
}

const steps_per_sd = 65_536

// The sum of twelve uniform draws is close to normal, with a standard deviation of one draw's
// width. `Rng.normal` won't do, since its last digits may change in a later release.
fn draw_value(population: Population, edit draws: Draws) -> Value {
  claim is_in_reach(result, population)

  var steps = -6 * (steps_per_sd - 1)
  for _ in 0..12 { steps += draws.below(steps_per_sd) }
  population.mean + (population.sd * steps).div(steps_per_sd, :half_even)
}

// They're for the same exercise, and each group has the same values, in any order.
pub spec fn are_alike(one: Dataset, other: Dataset) -> Bool {
  one.number == other.number and match (one.data, other.data) {
    (:permutation(a), :permutation(b)) => is_permutation(a.first.values, b.first.values)
      and is_permutation(a.second.values, b.second.values)
    (:bootstrap(a), :bootstrap(b)) => is_permutation(a.sample.values, b.sample.values)
    else => false
  }
}

// Returns each group's values in order of size. Two datasets for which these are equal pose the
// same problem, however their rows are arranged.
pub fn Dataset.sorted_groups(self) -> List<List<Value>> {
  claim result == @sorted_values()

  match @data {
    :permutation(groups) => [groups.first.values.sorted(), groups.second.values.sorted()]
    :bootstrap(group) => [group.sample.values.sorted()]
  }
}

pub spec fn Dataset.sorted_values(self) -> [[Value]] {
  match @data {
    :permutation(groups) => [groups.first.values.sorted(), groups.second.values.sorted()]
    :bootstrap(group) => [group.sample.values.sorted()]
  }
}

pub proof fn sorting_shows_likeness(one: Dataset, other: Dataset) {
  about are_alike(one, other)
  claim are_alike(one, other)
    == (one.number == other.number and one.sorted_values() == other.sorted_values())

  // Two permutation datasets are compared a group at a time.
  if (one.data, other.data) is (:permutation(a), :permutation(b)) {
    sorts_agree(a.first.values, b.first.values)
    sorts_agree(a.second.values, b.second.values)
  }

  // A bootstrap has just the one group.
  if (one.data, other.data) is (:bootstrap(a), :bootstrap(b)) {
    sorts_agree(a.sample.values, b.sample.values)
  }
}

proof fn sorts_agree(a: Values, b: Values) {
  claim is_permutation(a, b) == (a.sorted() == b.sorted())
}

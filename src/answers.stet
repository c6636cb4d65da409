// Works out the answer to a dataset, in the form that the key reports it.
import json { Json }
import ./bootstrap
import ./datasets { Dataset }
import ./permutation
import ./seeds { ExerciseNumber, Seed }

pub type Estimate = Decimal(4)

pub data PermutationAnswer { difference_in_means: Estimate, p_value: Text }
pub data BootstrapAnswer { mean: Estimate, low: Estimate, high: Estimate }

pub type Finding = permutation(PermutationAnswer) | bootstrap(BootstrapAnswer)
pub Finding is Json { tag = :member("type") }

pub data Answer is Json { number: ExerciseNumber, answer: Finding }

pub fn solve(dataset: Dataset, seed: Seed) -> Answer uses nothing {
  var draws = seed.resample_draws()
  answer: Finding = match dataset.data {
    :permutation(groups) => {
      outcome = permutation.run_test(groups, dataset.resamples, edit draws)
      scale = groups.first.values.size * groups.second.values.size
      :permutation(PermutationAnswer {
        difference_in_means: quotient(outcome.observed, scale),
        p_value: "{outcome.p_value}",
      })
    }
    :bootstrap(group) => {
      values = group.sample.values
      ends = bootstrap.interval(group, dataset.resamples, edit draws)
      :bootstrap(BootstrapAnswer {
        mean: quotient(values.sum(value => value.units), values.size),
        low: quotient(ends.low_total, values.size),
        high: quotient(ends.high_total, values.size),
      })
    }
  }

  Answer { number: dataset.number, answer }
}

// This is the only place where an answer is rounded.
fn quotient(hundredths: i128, divisor: Int) -> Estimate {
  units = (hundredths * 100).div_round(divisor, :half_even) else panic("a sample isn't empty")
  Estimate.units(Int(units))
}

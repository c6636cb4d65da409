// Works out the answer to a dataset, in the form that the key reports it.
import json { Json }
import ./bootstrap
import ./datasets { Dataset }
import ./permutation
import ./seeds { ExerciseNumber, Seed }

pub type Estimate = Decimal(4)

pub data PermutationAnswer { difference_in_means: Estimate, p_value: Text }
pub data BootstrapAnswer { mean: Estimate, low: Estimate, high: Estimate }

pub type Finding = permutation(PermutationAnswer) | bootstrap(BootstrapAnswer)
pub Finding is Json { tag = :member("type") }

pub data Answer is Json { number: ExerciseNumber, answer: Finding }

pub fn solve(dataset: Dataset, seed: Seed) -> Answer uses nothing {
  claim never panics
  claim result.number == dataset.number
  claim permutation.run_test.calls.size + bootstrap.interval.calls.size == 1

  // What's reported is the outcome of one test of this data, with this count of resamples.
  claim if dataset.data is :permutation(groups) {
    result.answer is :permutation(reported)
      and any permutation.run_test(tested, count, _) returned outcome {
        tested == groups
          and count == dataset.resamples
          and reported.p_value == "{outcome.p_value.numerator}/{dataset.resamples + 1}"
          and is_rounded(
            reported.difference_in_means,
            permutation.scaled_difference(groups.first.values, groups.second.values),
            groups.first.values.size * groups.second.values.size,
          )
      }
  }

  claim if dataset.data is :bootstrap(group) {
    size = group.sample.values.size
    result.answer is :bootstrap(reported)
      and any bootstrap.interval(resampled, count, _) returned ends {
        resampled == group
          and count == dataset.resamples
          and is_rounded(reported.mean, datasets.total(group.sample.values), size)
          and is_rounded(reported.low, ends.low_total, size)
          and is_rounded(reported.high, ends.high_total, size)
      }
  }

  // Rounding never turns an interval backward.
  claim if result.answer is :bootstrap(reported) { reported.low <= reported.high }

  var draws = seed.resample_draws()
  answer: Finding = match dataset.data {
    :permutation(groups) => {
      outcome = permutation.run_test(groups, dataset.resamples, edit draws)
      scale = groups.first.values.size * groups.second.values.size
      proof datasets.total_is_bounded(groups.first.values)
      proof datasets.total_is_bounded(groups.second.values)
      prove -1_400_000_000_000 * scale <= outcome.observed <= 1_400_000_000_000 * scale
      :permutation(PermutationAnswer {
        difference_in_means: quotient(outcome.observed, scale),
        p_value: "{outcome.p_value}",
      })
    }
    :bootstrap(group) => {
      values = group.sample.values
      ends = bootstrap.interval(group, dataset.resamples, edit draws)
      :bootstrap(BootstrapAnswer {
        mean: quotient(values.sum(value => value.units), values.size),
        low: quotient(ends.low_total, values.size),
        high: quotient(ends.high_total, values.size),
      })
    }
  }

  Answer { number: dataset.number, answer }
}

// The estimate is the nearest one to `hundredths / divisor`, or the even one of two that tie.
spec fn is_rounded(estimate: Estimate, hundredths: Int, divisor: Int) -> Bool {
  twice_the_error = 2 * (estimate.units * divisor - hundredths * 100)
  -divisor < twice_the_error < divisor
    or (-divisor <= twice_the_error <= divisor and estimate.units % 2 == 0)
}

// This is the only place where an answer is rounded.
fn quotient(hundredths: i128, divisor: Int) -> Estimate {
  claim if divisor > 0 { is_rounded(result, hundredths, divisor) }

  units = (hundredths * 100).div_round(divisor, :half_even) else panic("a sample isn't empty")
  Estimate.units(Int(units))
}

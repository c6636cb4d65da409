import ./datasets { BootstrapData, Data, PermutationData, Sample, Values }
import ./templates

fn sample(take values: Values) -> Sample { Sample { name: "a", values } }

fn answer_to(take data: Data, resamples: templates.ResampleCount) -> Text {
  json.encode(solve(Dataset { number: 7, question: "", resamples, data }, Seed(1)).answer)
}

test "a permutation answer has the difference in means, and the p-value as a fraction" {
  groups = PermutationData {
    first: sample([1, 1]),
    second: sample([2, 2, 2.5]),
    alternative: :greater,
  }

  expect answer_to(:permutation(groups), 99)
    == `{"type":"permutation","difference_in_means":-1.1667,"p_value":"100/100"}`
}

test "a bootstrap answer has the mean and the interval's ends" {
  expect answer_to(:bootstrap(BootstrapData { sample: sample([0, 0, 1]), confidence: 80 }), 9_999)
    == `{"type":"bootstrap","mean":0.3333,"low":0.0000,"high":0.6667}`
}

test "the largest groups of the largest values don't overflow" {
  high = sample(List.filled(100_000, datasets.Value(7_000_000_000)))
  low = sample(List.filled(100_000, datasets.Value(-7_000_000_000)))
  expect answer_to(
    :permutation(PermutationData { first: low, second: high, alternative: :less }),
    1,
  ) == `{"type":"permutation","difference_in_means":-14000000000.0000,"p_value":"1/2"}`
  expect answer_to(:bootstrap(BootstrapData { sample: high, confidence: 95 }), 1)
    .contains(`"low":7000000000.0000`)
}

test "a half is rounded to the even digit" {
  expect quotient(1, 8) == 0.0012 and quotient(3, 8) == 0.0038 and quotient(-1, 8) == -0.0012
}

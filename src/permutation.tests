import ./datasets { Sample }
import ./seeds { Seed }
import ./templates { Hundredths }

fn p_of(first: [Value], second: [Value], alternative: Alternative, seed: u64 = 1) -> PValue {
  groups = PermutationData {
    first: Sample { name: "a", values: copy first },
    second: Sample { name: "b", values: copy second },
    alternative,
  }

  var draws = Seed(seed).data_draws()
  run_test(groups, 1999, edit draws).p_value
}

test "a tie counts as at least as extreme" {
  resampled: List<Contrast> = [-6, -5, -4, 0, 4, 5, 6]
  expect "{p_value(5, resampled, :greater)}" == "3/8"
  expect "{p_value(5, resampled, :less)}" == "7/8"
  expect "{p_value(5, resampled, :two_sided)}" == "5/8"
  expect "{p_value(-5, resampled, :two_sided)}" == "5/8"
  expect "{p_value(0, resampled, :two_sided)}" == "8/8"
}

test "identical values give a p-value of 1" {
  expect "{p_of([0.1, 0.1, 0.1], [0.1, 0.1], each(Alternative.all))}" == "2000/2000"
}

test "groups that are far apart give the smallest p-value, and not 0" {
  high = List.filled(20, Value(7_000_000_000))
  low = List.filled(30, Value(-7_000_000_000))
  expect "{p_of(high, low, :greater)}" == "1/2000"
  expect "{p_of(low, high, :less)}" == "1/2000"
  expect "{p_of(low, high, :two_sided)}" == "1/2000"
  expect "{p_of(high, low, :less)}" == "2000/2000"
}

// With so few values, ties are common.
type Digit = Int where -3 <= it <= 3

test "the p-value is near the one from trying every split" (
  digits: [Digit; 5],
  alternative: Alternative,
  seed: u64,
) {
  // Six times the mean of the two values at i and j, less six times the mean of the other three.
  var differences = List<Int>()
  for i in 0..5 {
    for j in i + 1..5 {
      pair = digits[i] + digits[j]
      differences.push(3 * pair - 2 * (digits.sum() - pair))
    }
  }

  extreme = differences.count(difference => match alternative {
    :greater => difference >= differences[0]
    :less => difference <= differences[0]
    :two_sided => difference * difference >= differences[0] * differences[0]
  })

  // Each of the ten splits is worth 200, and the standard error is at most 23.
  values = digits.map(digit => Value(Hundredths.units(digit)))
  expect (p_of(values[..2], values[2..], alternative, seed).numerator - 200 * extreme).abs() < 150
}

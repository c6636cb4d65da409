// A permutation test of the difference between two groups' means. Differences are compared as exact
// integers, so rounding can't turn a tie into a miss.
import ./datasets { PermutationData, Value }
import ./seeds { Draws }
import ./templates { Alternative, ResampleCount }

// It isn't reduced, so a reader can see both counts in it.
pub data PValue { numerator: Int, denominator: Int }

pub PValue is Shown {
  fn text(self) -> Text { "{@numerator}/{@denominator}" }
}

// The first group's mean less the second's, in hundredths, and multiplied by both groups' sizes.
pub type Contrast = i128 where -(1 << 100) <= it <= 1 << 100

pub data Outcome { observed: Contrast, p_value: PValue }

pub fn run_test(groups: PermutationData, resamples: ResampleCount, edit draws: Draws) -> Outcome
    uses nothing {
  claim result.observed == scaled_difference(groups.first.values, groups.second.values)

  // The p-value comes from one set of resamples of these groups, compared with that difference.
  claim resampled_contrasts.calls.size == 1
  claim any resampled_contrasts(source, _, _) returned resampled {
    source == groups
      and resampled.size == resamples
      and result.p_value.numerator
        == extreme_count(resampled, result.observed, groups.alternative) + 1
  }

  // A test never calls the data impossible, and never reports a probability above 1.
  claim 0 < result.p_value.numerator <= result.p_value.denominator == resamples + 1

  observed = contrast(groups.first.values, groups.second.values)
  resampled = resampled_contrasts(groups, resamples, edit draws)
  Outcome { observed, p_value: p_value(observed, resampled, groups.alternative) }
}

// Returns the contrast of each resample.
fn resampled_contrasts(
  groups: PermutationData,
  count: ResampleCount,
  edit draws: Draws,
) -> List<Contrast> {
  // Each resample splits the very same values into groups of the original sizes.
  claim before contrast(first, second) {
    first.size == groups.first.values.size
      and second.size == groups.second.values.size
      and is_permutation(first + second, groups.first.values + groups.second.values)
  }

  // Each of them is in the result, once.
  claim result.size == count and contrast.calls.size == count
  claim every i in 0..count { contrast.calls[i].result == result[i] }

  first_size = groups.first.values.size
  var pool = groups.first.values + groups.second.values
  var resampled = List<Contrast>()
  for _ in 0..count {
    // The first steps of a Fisher-Yates shuffle, which choose the first group at random.
    for i in 0..first_size { pool.swap(i, i + draws.below(pool.size - i)) }
    resampled.push(contrast(pool[..first_size], pool[first_size..]))
  }

  resampled
}

pub spec fn scaled_difference(first: [Value], second: [Value]) -> Int {
  datasets.total(first) * second.size - datasets.total(second) * first.size
}

fn contrast(first: [Value], second: [Value]) -> Contrast {
  claim result == scaled_difference(first, second)

  i128(first.sum(value => value.units)) * second.size
    - i128(second.sum(value => value.units)) * first.size
}

pub spec fn extreme_count(resampled: [Contrast], observed: i128, alternative: Alternative) -> Int {
  resampled.count(resample => is_at_least_as_extreme(resample, observed, alternative))
}

spec fn is_at_least_as_extreme(resample: i128, observed: i128, alternative: Alternative) -> Bool {
  match alternative {
    :greater => not (resample < observed)
    :less => not (resample > observed)
    :two_sided => not (observed < resample < -observed or -observed < resample < observed)
  }
}

fn p_value(observed: Contrast, resampled: [Contrast], alternative: Alternative) -> PValue {
  claim result.numerator == extreme_count(resampled, observed, alternative) + 1
  claim result.denominator == resampled.size + 1

  extreme = resampled.count(resample => match alternative {
    :greater => resample >= observed
    :less => resample <= observed
    :two_sided => resample.abs() >= observed.abs()
  })

  PValue { numerator: extreme + 1, denominator: resampled.size + 1 }
}

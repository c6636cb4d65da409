import ./datasets { Sample }
import ./seeds { Seed }

fn interval_of(take values: Values, confidence: Percent, resamples: ResampleCount) -> Interval {
  var draws = Seed(1).data_draws()
  interval(
    BootstrapData { sample: Sample { name: "a", values }, confidence },
    resamples,
    edit draws,
  )
}

test tail_size {
  9_999, 95    => 249
  1_000, 95    => 25
  1_000, 99.99 => 0
  1, 0.01      => 0
}

test "values are drawn with replacement" {
  // Three draws from 0, 0 and 1 total 0, 1, 2 and 3 with the odds 8 : 12 : 6 : 1.
  values: Values = [0, 0, 1]
  expect interval_of(values, 99, 9_999) == Interval { low_total: 0, high_total: 300 }
  expect interval_of(values, 80, 9_999) == Interval { low_total: 0, high_total: 200 }
  expect interval_of(values, 20, 9_999) == Interval { low_total: 100, high_total: 100 }
}

test "an interval is in order, and within the sample's range" (
  a: Value,
  b: Value,
  confidence: Percent,
  extra: u8,
) {
  ends = interval_of([a, b], confidence, 1 + Int(extra))
  expect 2 * min(a, b).units <= ends.low_total <= ends.high_total <= 2 * max(a, b).units
}

test "the ends are counted in from each end of the sorted totals" {
  totals: List<Int> = [70, 10, 100, 40, 90, 30, 60, 20, 80, 50]
  expect middle(totals, 80) == Interval { low_total: 20, high_total: 90 }
  expect middle(totals, 80.01) == Interval { low_total: 10, high_total: 100 }
  expect middle(totals, 0.01) == Interval { low_total: 50, high_total: 60 }
  expect middle([7], 95) == Interval { low_total: 7, high_total: 7 }
}

// A percentile bootstrap interval for a mean.
import ./datasets { BootstrapData, Value, Values }
import ./seeds { Draws }
import ./templates { Percent, ResampleCount }

// The ends are totals of a resample, in hundredths, so that they're exact.
pub data Interval { low_total: Int, high_total: Int }

pub fn interval(group: BootstrapData, resamples: ResampleCount, edit draws: Draws) -> Interval
    uses nothing {
  // The ends are those of one set of resamples of this sample.
  claim resampled_totals.calls.size == 1
  claim any resampled_totals(source, _, _) returned totals {
    source == group.sample.values
      and totals.size == resamples
      and result == middle(totals, group.confidence)
  }

  // Neither end is a mean below the sample's least value or above its greatest.
  claim is_possible(result.low_total, group.sample.values)
  claim is_possible(result.high_total, group.sample.values)

  middle(resampled_totals(group.sample.values, resamples, edit draws), group.confidence)
}

fn resampled_totals(values: Values, count: ResampleCount, edit draws: Draws) -> List<Int> {
  // Each total is that of a new resample of these values.
  claim before resampled_total(source, _) { source == values }
  claim result.size == count and resampled_total.calls.size == count
  claim every i in 0..count { resampled_total.calls[i].result == result[i] }
  claim every total in result { is_possible(total, values) }

  var totals = List<Int>()
  for _ in 0..count { totals.push(resampled_total(values, edit draws)) }
  totals
}

fn resampled_total(values: Values, edit draws: Draws) -> Int {
  // A resample is as large as the sample, and each of its values is drawn from all of them.
  claim before Draws.below(_, limit) { limit == values.size }
  claim Draws.below.calls.size == values.size
  claim result == Draws.below.calls.sum(call => units_at(values, call.result))
  claim is_possible(result, values)

  var total = 0
  for drawn in 0..values.size {
    invariant least(values) * drawn <= total <= greatest(values) * drawn

    total += values[draws.below(values.size)].units
  }

  total
}

spec fn least(values: Values) -> Int { values.min()?.units else 0 }
spec fn greatest(values: Values) -> Int { values.max()?.units else 0 }

spec fn is_possible(total: Int, values: Values) -> Bool {
  least(values) * values.size <= total <= greatest(values) * values.size
}

spec fn units_at(values: [Value], index: Int?) -> Int {
  if index is some(i) and 0 <= i < values.size { values[i].units } else { 0 }
}

fn middle(take totals: List<Int>, confidence: Percent) -> Interval {
  require ResampleCount.of(totals.size) is not none
  spec all = old totals
  spec tail = tail_size(all.size, confidence)
  claim result.low_total == all.sorted()[tail]
  claim result.high_total == all.sorted()[all.size - 1 - tail]

  // The interval is never backward, and never holds fewer resamples than its confidence promises.
  claim result.low_total <= result.high_total
  claim all.count(total => result.low_total <= total <= result.high_total) * 10_000
    >= all.size * confidence.units

  totals.sort()
  dropped = tail_size(totals.size, confidence)
  Interval { low_total: totals[dropped], high_total: totals[totals.size - 1 - dropped] }
}

// Returns how many resamples to drop from each end.
fn tail_size(resamples: ResampleCount, confidence: Percent) -> Size {
  // What's left is at least the confidence level's share, and wouldn't be if one more were dropped.
  claim (resamples - 2 * result) * 10_000 >= resamples * confidence.units
  claim (resamples - 2 * (result + 1)) * 10_000 < resamples * confidence.units

  resamples * (10_000 - confidence.units) / 20_000
}

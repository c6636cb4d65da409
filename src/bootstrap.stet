// A percentile bootstrap interval for a mean.
import ./datasets { BootstrapData }
import ./seeds { Draws }
import ./templates { Percent, ResampleCount }

// The ends are totals of a resample, in hundredths, so that they're exact.
pub data Interval { low_total: Int, high_total: Int }

pub fn interval(group: BootstrapData, resamples: ResampleCount, edit draws: Draws) -> Interval
    uses nothing {
  values = group.sample.values
  var totals = List<Int>()
  for _ in 0..resamples {
    var total = 0
    for _ in 0..values.size { total += values[draws.below(values.size)].units }
    totals.push(total)
  }

  totals.sort()
  dropped = tail_size(resamples, group.confidence)
  Interval { low_total: totals[dropped], high_total: totals[resamples - 1 - dropped] }
}

// Returns how many resamples to drop from each end.
fn tail_size(resamples: ResampleCount, confidence: Percent) -> Size {
  // What's left is at least the confidence level's share, and wouldn't be if one more were dropped.
  claim (resamples - 2 * result) * 10_000 >= resamples * confidence.units
  claim (resamples - 2 * (result + 1)) * 10_000 < resamples * confidence.units

  resamples * (10_000 - confidence.units) / 20_000
}

// Guesses why a sweep has no believable reading. A wrong guess only gives worse advice.

part direction/diagnosis

import ./ean13 { label_modules }
import ./edges { Filter, find_edges }
import ./patches { Patch, least_patch }
import ./refusal { Refusal }
import ./sweep { Sweep }

const label_edges = 60

pub fn diagnose(sweep: Sweep) -> Refusal {
  claim result is :weak_contrast | :incomplete_sweep | :unreadable

  if sweep.size() < label_modules { return :incomplete_sweep }

  // A brighter patch may reach past the margin, and have a lamp for its paper.
  bars = least_patch(sweep, :paper)
  if is_faint(sweep, bars) { return :weak_contrast }
  if is_partial(sweep, bars) { :incomplete_sweep } else { :unreadable }
}

// Hardly any bar takes away a quarter of the light, whether that's its own patch's or the
// brightest.
fn is_faint(sweep: Sweep, bars: Patch?) -> Bool {
  require sweep.size() >= 2

  if bars is some(patch) and patch.levels.contrast() > 0.25 * patch.levels.white { return false }

  (_, brightest) = sweep.extremes(2)
  count_edges(sweep, Filter { smoothing: 2, noise: 0.25 * brightest }) < 6
}

// There are too few bars for a label. Blur could have hidden some, but then many of those that are
// left would be faint.
fn is_partial(sweep: Sweep, bars: Patch?) -> Bool {
  require sweep.size() >= 1

  (smoothing, contrast) = scale_of(sweep, bars)
  all = count_edges(sweep, Filter { smoothing, noise: 0.17 * contrast })
  bold = count_edges(sweep, Filter { smoothing, noise: 0.35 * contrast })
  all < label_edges and F64(bold) >= 0.85 * F64(all)
}

// About half a module in samples, and the bars' contrast. The whole sweep is the better guide to
// those, unless much of its length or its range is something else.
fn scale_of(sweep: Sweep, bars: Patch?) -> (Size, F64) {
  require sweep.size() >= 1

  smoothing = max(sweep.size() / 250, 1)
  (darkest, brightest) = sweep.extremes(smoothing)
  range = brightest - darkest
  if bars is some(patch)
      and (smoothing > 2 * patch.smoothing or range > 2.0 * patch.levels.contrast()) {
    return (min(smoothing, patch.smoothing), patch.levels.contrast())
  }

  (smoothing, range)
}

// It stops at the end of the first batch, which holds far more edges than a label has.
fn count_edges(sweep: Sweep, filter: Filter) -> Int {
  require filter.smoothing <= sweep.size()

  find_edges(sweep, filter, 0).count - 2
}

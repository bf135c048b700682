// Guesses why a sweep has no believable reading. A wrong guess only gives worse advice.

import ./ean13 { label_modules }
import ./edges { Filter, find_edges }
import ./refusal { Refusal }
import ./sweep { Sweep }

const label_edges = 60

pub fn diagnose(sweep: Sweep) -> Refusal {
  if sweep.size() < label_modules { return :incomplete_sweep }
  if is_faint(sweep) { return :weak_contrast }
  if is_partial(sweep) { :incomplete_sweep } else { :unreadable }
}

// Hardly any bar takes away a quarter of the light.
fn is_faint(sweep: Sweep) -> Bool {
  require sweep.size() >= 2

  (_, brightest) = sweep.extremes(2)
  count_edges(sweep, Filter { smoothing: 2, noise: 0.25 * brightest }) < 6
}

// There are too few bars for a label. Blur could have hidden some, but then many of those that are
// left would be faint.
fn is_partial(sweep: Sweep) -> Bool {
  require sweep.size() >= 1

  smoothing = max(sweep.size() / 250, 1)  // That's about half a module.
  (darkest, brightest) = sweep.extremes(smoothing)
  all = count_edges(sweep, Filter { smoothing, noise: 0.17 * (brightest - darkest) })
  bold = count_edges(sweep, Filter { smoothing, noise: 0.35 * (brightest - darkest) })
  all < label_edges and F64(bold) >= 0.85 * F64(all)
}

// It stops at the end of the first batch, which holds far more edges than a label has.
fn count_edges(sweep: Sweep, filter: Filter) -> Int {
  require filter.smoothing <= sweep.size()

  find_edges(sweep, filter, 0).count - 2
}

part of diagnosis

import ../edges { edges_agree }
import ../patches { patches_agree }
import ../sweep { extremes_agree }

pub proof fn diagnoses_agree(a: Sweep, b: Sweep) {
  require a.is_like(b)

  claim diagnose(a) == diagnose(b)

  if a.size() >= label_modules {
    patches_agree(a, b, :paper)
    bars = least_patch(a, :paper)
    faintness_agrees(a, b, bars)
  }
}

proof fn faintness_agrees(a: Sweep, b: Sweep, bars: Patch?) {
  require a.is_like(b) and a.size() >= 2

  claim is_faint(a, bars) == is_faint(b, bars)

  extremes_agree(a, b, 2)
  edges_agree(a, b, Filter { smoothing: 2, noise: 0.25 * a.extremes(2).1 }, 0)
}

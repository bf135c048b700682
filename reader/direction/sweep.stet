// Proves that a Sweep gives nothing away about which way the wand went.
//
// This folder has a lemma for each function that takes a Sweep. Each says that two sweeps which are
// alike get the same answer, by following the function's loops through both.

part of sweep

pub spec fn Sweep.is_like(self, other: Sweep) -> Bool { @ordered() == other.ordered() }

pub proof fn mirror_is_alike(forward: [u16], backward: [u16]) {
  require forward.size > 0 and backward == forward.reversed()

  claim Sweep(forward).is_like(Sweep(backward))

  prove every at in 0..forward.size {
    Sweep(forward).ordered()[at] == Sweep(backward).ordered()[at]
  } by {
    direction_is_hidden(forward, backward, at)
  }
}

pub proof fn smoothed_agrees(a: Sweep, b: Sweep, width: Int) {
  require a.is_like(b) and width >= 1

  claim every first in 0..a.size() - width + 1 {
    identical(a.smoothed(first, width), b.smoothed(first, width))
  } by {
    prove every n in 0..width + 1 {
      identical(
        Sweep.smoothed.given(a, first, width).after(n).total,
        Sweep.smoothed.given(b, first, width).after(n).total,
      )
    }
  }
}

pub proof fn mean_agrees(a: Sweep, b: Sweep, from: F64, to: F64) {
  require a.is_like(b)

  claim identical(a.mean_between(from, to), b.mean_between(from, to))

  first = from.floor().to_int_clamped(0, a.size() - 1)
  last = to.floor().to_int_clamped(0, a.size() - 1)
  prove every n in 0..last - first {
    identical(
      Sweep.mean_between.given(a, from, to).after(n).total,
      Sweep.mean_between.given(b, from, to).after(n).total,
    )
  }
}

pub proof fn extremes_agree(a: Sweep, b: Sweep, width: Int) {
  require a.is_like(b) and 1 <= width <= a.size()

  claim identical(a.extremes(width), b.extremes(width))

  smoothed_agrees(a, b, width)
  prove every n in 0..Sweep.extremes.given(a, width).passes() + 1 {
    identical(
      Sweep.extremes.given(a, width).after(n).darkest,
      Sweep.extremes.given(b, width).after(n).darkest,
    )
      and identical(
        Sweep.extremes.given(a, width).after(n).brightest,
        Sweep.extremes.given(b, width).after(n).brightest,
      )
  }
}

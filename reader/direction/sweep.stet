// Proves that a Sweep gives nothing away about which way the wand went.
//
// This folder's lemmas say that two sweeps which are alike get the same answer from each function
// that takes a Sweep. Where the prover needs help, they follow the function's loop through both
// runs. Using such a lemma both ways round shows that the two loops make as many passes.

part of sweep

pub spec fn Sweep.is_like(self, other: Sweep) -> Bool { @ordered() == other.ordered() }

pub proof fn mirror_is_alike(forward: [u16], backward: [u16]) {
  require forward.size > 0 and backward == forward.reversed()

  claim Sweep(forward).is_like(Sweep(backward))
}

pub proof fn smoothed_agrees(a: Sweep, b: Sweep, width: Int) {
  require a.is_like(b) and width >= 1

  claim every first in 0..a.size() - width + 1 {
    identical(a.smoothed(first, width), b.smoothed(first, width))
  }
}

pub proof fn mean_agrees(a: Sweep, b: Sweep, from: F64, to: F64) {
  require a.is_like(b)

  claim identical(a.mean_between(from, to), b.mean_between(from, to))
}

pub proof fn extremes_agree(a: Sweep, b: Sweep, width: Int) {
  require a.is_like(b) and 1 <= width <= a.size()

  claim identical(a.extremes(width), b.extremes(width))

  smoothed_agrees(a, b, width)
  prove every n in 0..Sweep.extremes.given(a, width).passes() + 1 {
    identical(
      Sweep.extremes.given(a, width).after(n).darkest,
      Sweep.extremes.given(b, width).after(n).darkest,
    )
      and identical(
        Sweep.extremes.given(a, width).after(n).brightest,
        Sweep.extremes.given(b, width).after(n).brightest,
      )
  }
}

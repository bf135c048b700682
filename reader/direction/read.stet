// Proves that a sweep ends the same way in both directions.

part of sweepcode

import ../diagnosis { diagnoses_agree }
import ../edges { edges_agree }
import ../matching { strips_agree }
import ../patches { patches_agree }
import ../sweep { extremes_agree, mirror_is_alike }

pub proof fn either_direction_reads_the_same(forward: [u16], backward: [u16]) {
  require backward == forward.reversed()

  claim if read(forward) returns barcode { read(backward) == barcode }
  claim if read(forward) fails refusal { read(backward) fails other and other == refusal }

  if forward.size > 0 {
    // The two give the same view of the samples, and nothing after that can tell them apart.
    mirror_is_alike(forward, backward)
    tallies_agree(Sweep(forward), Sweep(backward))
    diagnoses_agree(Sweep(forward), Sweep(backward))
  }
}

// An attempt takes nothing else from the samples, so its answers and its state are the same too.
pub proof fn either_direction_finds_the_same(forward: [u16], backward: [u16]) {
  require backward == forward.reversed()

  claim identical(examine(forward), examine(backward))

  if forward.size > 0 {
    // As above, the two give the same view of the samples.
    mirror_is_alike(forward, backward)
    tallies_agree(Sweep(forward), Sweep(backward))
    diagnoses_agree(Sweep(forward), Sweep(backward))
  }
}

// A claim can't make a call that edits, so this gives the attempt that's left, and its answer.
spec fn after_read(attempt: Attempt, samples: [u16]) -> (Attempt, Barcode?, Refusal?) {
  var after = attempt
  barcode = after.read(samples) catch refusal { return (after, none, refusal) }
  (after, barcode, none)
}

pub proof fn either_direction_continues_the_same(
  attempt: Attempt,
  forward: [u16],
  backward: [u16],
) {
  require backward == forward.reversed()

  claim identical(after_read(attempt, forward), after_read(attempt, backward))

  either_direction_finds_the_same(forward, backward)
}

proof fn tallies_agree(a: Sweep, b: Sweep) {
  require a.is_like(b)

  claim identical(tally_looks(a), tally_looks(b))

  tallies_agree_after(a, b, tally_looks.given(a).loop(1).passes())
  tallies_agree_after(b, a, tally_looks.given(b).loop(1).passes())
}

// After `n` widths of smoothing.
proof fn tallies_agree_after(a: Sweep, b: Sweep, n: Int) {
  require a.is_like(b) and n >= 0 and tally_looks.given(a).loop(1).reaches(n)

  claim tally_looks.given(b).loop(1).reaches(n)
  claim n <= tally_looks.given(b).loop(1).passes()
  claim tally_looks.given(a).loop(1).after(n).smoothing >= 1
  claim tally_looks.given(a).loop(1).after(n).smoothing
    == tally_looks.given(b).loop(1).after(n).smoothing
  claim identical(
    tally_looks.given(a).loop(1).after(n).tally,
    tally_looks.given(b).loop(1).after(n).tally,
  )

  patches_agree(a, b, :contrast)
  if n > 0 {
    tallies_agree_after(a, b, n - 1)
    extremes_agree(a, b, tally_looks.given(a).loop(1).after(n - 1).smoothing)
    tallies_agree_within(a, b, n - 1, tally_looks.given(a).loop(2).passes(n - 1))
    tallies_agree_within(b, a, n - 1, tally_looks.given(b).loop(2).passes(n - 1))
    prove tally_looks.given(a).loop(2).passes(n - 1) == tally_looks.given(b).loop(2).passes(n - 1)
  }
}

// After `m` filters of the next width.
proof fn tallies_agree_within(a: Sweep, b: Sweep, n: Int, m: Int) {
  require a.is_like(b) and n >= 0 and m >= 0 and tally_looks.given(a).loop(2).reaches(n, m)
  require tally_looks.given(a).loop(1).after(n).smoothing >= 1
  require tally_looks.given(a).loop(1).after(n).smoothing
    == tally_looks.given(b).loop(1).after(n).smoothing
  require identical(
    tally_looks.given(a).loop(1).after(n).tally,
    tally_looks.given(b).loop(1).after(n).tally,
  )

  require tally_looks.given(b).loop(1).reaches(n)

  claim tally_looks.given(b).loop(2).reaches(n, m)
  claim m <= tally_looks.given(b).loop(2).passes(n)
  claim identical(
    tally_looks.given(a).loop(2).after(n, m).tally,
    tally_looks.given(b).loop(2).after(n, m).tally,
  )

  smoothing = tally_looks.given(a).loop(1).after(n).smoothing
  patches_agree(a, b, :contrast)
  extremes_agree(a, b, smoothing)
  if m > 0 {
    tallies_agree_within(a, b, n, m - 1)
    (darkest, brightest) = a.extremes(smoothing)
    filter = Filter { smoothing, noise: noise_shares[m - 1] * (brightest - darkest) }
    filters_agree(tally_looks.given(a).loop(2).after(n, m - 1).tally, a, b, filter)
  }
}

// A claim can't make a call that edits, so this and the three like it give what such a call leaves.
spec fn after_filter(tally: Tally, sweep: Sweep, filter: Filter) -> Tally {
  require filter.smoothing <= sweep.size()

  var after = tally
  look_through(edit after, sweep, filter)
  after
}

proof fn filters_agree(tally: Tally, a: Sweep, b: Sweep, filter: Filter) {
  require a.is_like(b) and filter.smoothing <= a.size()

  claim identical(after_filter(tally, a, filter), after_filter(tally, b, filter))

  passes = look_through.given(tally, a, filter).passes()
  batches_agree(tally, a, b, filter, passes)
  batches_agree(tally, b, a, filter, look_through.given(tally, b, filter).passes())
  batch_agrees(
    look_through.given(tally, a, filter).after(passes).tally,
    a,
    b,
    filter,
    look_through.given(tally, a, filter).after(passes).from,
  )
}

proof fn batches_agree(tally: Tally, a: Sweep, b: Sweep, filter: Filter, n: Int) {
  require a.is_like(b) and filter.smoothing <= a.size()
  require n >= 0 and look_through.given(tally, a, filter).reaches(n)

  claim look_through.given(tally, b, filter).reaches(n)
  claim n <= look_through.given(tally, b, filter).passes()
  claim 0 <= look_through.given(tally, a, filter).after(n).from <= a.size() - filter.smoothing
  claim look_through.given(tally, a, filter).after(n).from
    == look_through.given(tally, b, filter).after(n).from
  claim identical(
    look_through.given(tally, a, filter).after(n).tally,
    look_through.given(tally, b, filter).after(n).tally,
  )

  if n > 0 {
    batches_agree(tally, a, b, filter, n - 1)
    batch_agrees(
      look_through.given(tally, a, filter).after(n - 1).tally,
      a,
      b,
      filter,
      look_through.given(tally, a, filter).after(n - 1).from,
    )
  }
}

proof fn batch_agrees(tally: Tally, a: Sweep, b: Sweep, filter: Filter, from: Size) {
  require a.is_like(b) and from <= a.size() - filter.smoothing

  claim identical(find_edges(a, filter, from), find_edges(b, filter, from))
  claim identical(
    after_batch(tally, a, find_edges(a, filter, from)),
    after_batch(tally, b, find_edges(a, filter, from)),
  )

  edges_agree(a, b, filter, from)
  choices_agree(tally, a, b, find_edges(a, filter, from))
}

spec fn after_batch(tally: Tally, sweep: Sweep, batch: Edges) -> Tally {
  var after = tally
  look_at_batch(edit after, sweep, batch)
  after
}

proof fn choices_agree(tally: Tally, a: Sweep, b: Sweep, batch: Edges) {
  require a.is_like(b)

  claim identical(after_batch(tally, a, batch), after_batch(tally, b, batch))

  if follow(batch) is some(stroke) { variants_agree(tally, a, b, stroke) }
  between = if follow(batch) is some(stroke) { after_variants(tally, a, stroke) } else { tally }
  if second_choice(batch, follow(batch)) is some(stroke) { variants_agree(between, a, b, stroke) }
}

spec fn after_variants(tally: Tally, sweep: Sweep, found: Stroke) -> Tally {
  var after = tally
  look_along_variants(edit after, sweep, found)
  after
}

proof fn variants_agree(tally: Tally, a: Sweep, b: Sweep, found: Stroke) {
  require a.is_like(b)

  claim identical(after_variants(tally, a, found), after_variants(tally, b, found))

  prove every n in 0..Suddenness.all.size + 1 {
    identical(
      look_along_variants.given(tally, a, found).loop(1).after(n).tally,
      look_along_variants.given(tally, b, found).loop(1).after(n).tally,
    )
  } by {
    if n > 0 and found.with_lurch(Suddenness.all[n - 1]) is some(lurching) {
      looks_agree(
        look_along_variants.given(tally, a, found).loop(1).after(n - 1).tally,
        a,
        b,
        lurching,
      )
    }
  }

  looks_agree(
    look_along_variants.given(tally, a, found).loop(1).after(Suddenness.all.size).tally,
    a,
    b,
    found,
  )
  steadied_agree(tally, a, b, found, look_along_variants.given(tally, a, found).loop(2).passes())
  steadied_agree(tally, b, a, found, look_along_variants.given(tally, b, found).loop(2).passes())
  prove look_along_variants.given(tally, a, found).loop(2).passes()
    == look_along_variants.given(tally, b, found).loop(2).passes()
}

proof fn steadied_agree(tally: Tally, a: Sweep, b: Sweep, found: Stroke, n: Int) {
  require a.is_like(b) and n >= 0 and look_along_variants.given(tally, a, found).loop(2).reaches(n)
  require identical(
    look_along_variants.given(tally, a, found).loop(2).after(0).tally,
    look_along_variants.given(tally, b, found).loop(2).after(0).tally,
  )

  claim look_along_variants.given(tally, b, found).loop(2).reaches(n)
  claim n <= look_along_variants.given(tally, b, found).loop(2).passes()
  claim identical(
    look_along_variants.given(tally, a, found).loop(2).after(n).stroke,
    look_along_variants.given(tally, b, found).loop(2).after(n).stroke,
  )
  claim identical(
    look_along_variants.given(tally, a, found).loop(2).after(n).tally,
    look_along_variants.given(tally, b, found).loop(2).after(n).tally,
  )

  if n > 0 {
    steadied_agree(tally, a, b, found, n - 1)
    looks_agree(
      look_along_variants.given(tally, a, found).loop(2).after(n - 1).tally,
      a,
      b,
      look_along_variants.given(tally, a, found).loop(2).after(n).stroke,
    )
  }
}

spec fn after_look(tally: Tally, sweep: Sweep, stroke: Stroke) -> Tally {
  var after = tally
  look_along(edit after, sweep, stroke)
  after
}

proof fn looks_agree(tally: Tally, a: Sweep, b: Sweep, stroke: Stroke) {
  require a.is_like(b)

  claim identical(after_look(tally, a, stroke), after_look(tally, b, stroke))

  strips_agree(a, b, stroke)
}

// Reads an EAN-13 barcode from one sweep of a hand-held wand.

must not panic

part attempt, reader/direction/read

import ./reader/diagnosis { diagnose }
import ./reader/ean13
import ./reader/edges { Edges, Filter, find_edges }
import ./reader/looks { flaws_of, take_look }
import ./reader/matching { measure }
import ./reader/patches { least_patch }
import ./reader/refusal { Refusal }
import ./reader/sightings { Extent }
import ./reader/stroke { Stroke, Suddenness, follow, second_choice }
import ./reader/sweep { Sweep }
import ./reader/tally { Salvage, Tally }

// The 13 digits as they're printed, from left to right. Each is from 0 to 9, and isn't ASCII.
pub data Barcode { digits: ean13.Digits }

// Reads one sweep, made in either direction. The samples are evenly spaced in time, and higher is
// brighter, on any scale. They should include some blank paper on each side of the bars.
export fn read(samples: [u16]) -> Barcode fails Refusal {
  claim terminates
  claim never allocates
  claim if succeeds { ean13.has_right_check_digit(result.digits) }
  claim if samples.size < 95 { fails :incomplete_sweep }
  claim if fails :incomplete_sweep { tally_of(samples).salvage() is not :one_label(_) }
  claim never fails :needs_confirming
  claim never fails :wrong_carton

  // A number is only given if no other came close, and no other label was seen.
  claim if succeeds { tally_of(samples).is_sure_of(result.digits) }
  claim if fails :bad_check_digit { tally_of(samples).is_misprint() }
  claim if fails :ambiguous { tally_of(samples).is_ambiguous() }

  // Nothing overrules the verdict, apart from giving a better reason than `unreadable`.
  claim if tally_of(samples).verdict() returns digits { succeeds and result.digits == digits }
  claim if tally_of(samples).verdict() fails :bad_check_digit { fails :bad_check_digit }
  claim if tally_of(samples).verdict() fails :ambiguous { fails :ambiguous }

  // An attempt starts from the same answer.
  claim if succeeds { examine(samples) == :number(result.digits) }
  claim if fails reason { examine(samples) is :refused(same, _) and same == reason }

  match examine(samples) {
    :number(digits) => Barcode { digits }
    :refused(reason, _) => fail reason
  }
}

// What one sweep gives by itself, and what an attempt can keep of it if it's refused.
type Finding = number(ean13.Digits) | refused(Refusal, Salvage)

fn examine(samples: [u16]) -> Finding {
  claim if result is :refused(_, salvage) { salvage == tally_of(samples).salvage() }
  claim if result is :refused(_, :one_label(seen)) {
    tally_of(samples).gives(seen) and seen.doubts() <= 3
  }

  if samples.is_empty() { return :refused(:incomplete_sweep, :nothing) }

  sweep = Sweep(samples)
  tally = tally_looks(sweep)
  digits = tally.verdict() catch reason {
    salvage = tally.salvage()
    return :refused(
      if reason == :unreadable { why_unreadable(sweep, salvage) } else { reason },
      salvage,
    )
  }

  :number(digits)
}

// Damage can leave as few edges as part of a label has, but a sweep that counts shows a whole one.
fn why_unreadable(sweep: Sweep, salvage: Salvage) -> Refusal {
  guess = diagnose(sweep)
  if guess == :incomplete_sweep and salvage is :one_label(_) { :unreadable } else { guess }
}

spec fn tally_of(samples: [u16]) -> Tally {
  if samples.is_empty() { Tally() } else { tally_looks(Sweep(samples)) }
}

// It has each look that's been scored during this call.
spec fn has_every_look(tally: Tally) -> Bool {
  every take_look returned taken {
    if taken is some(look) { tally.looks.has(look) }
  }
}

// It has those, and still has the ones that it had before.
spec fn has_gathered(tally: Tally, before: Tally) -> Bool {
  has_every_look(tally) and every look in before.looks { tally.looks.has(look) }
}

// The shares of a sweep's range that may be noise: 0.25, 0.1, 0.04 and so on. A large one ignores
// specks, and a small one finds thin bars under blur or glare. The last suits a label whose ink is
// one step darker than its paper, in a sweep that takes all 16 bits.
const noise_shares: List<F64> = List.filled_by(15, step => least_noise * 2.5.powi(2 - step))

// A label doesn't need a filter that's much finer than this share of its contrast.
const least_noise = 0.04

// The hand's speed and the noise aren't known, so this tries every filter that might suit them.
// Fine filters are slow, so they're only tried if some bars are faint enough to need them.
fn tally_looks(sweep: Sweep) -> Tally {
  // No look is left out, so a rival can't hide in one.
  claim has_every_look(result)

  faintest = least_patch(sweep, :contrast)?.levels.contrast() else F64.infinity()
  var tally = Tally(), smoothing = 1
  while smoothing <= sweep.size() / ean13.label_modules {
    (darkest, brightest) = sweep.extremes(smoothing)
    range = brightest - darkest
    for share in noise_shares {
      if share * range < least_noise * min(range, faintest) { break }
      look_through(edit tally, sweep, Filter { smoothing, noise: share * range })
    }

    smoothing *= 2
  }

  tally
}

fn look_through(edit tally: Tally, sweep: Sweep, filter: Filter) {
  require filter.smoothing <= sweep.size()
  claim has_gathered(tally, old tally)

  var from: Size = 0
  loop {
    decreases sweep.size() - from

    batch = find_edges(sweep, filter, from)

    // A filter for faint bars finds only noise in the bolder parts, and following that is slow.
    is_suited = filter.noise >= least_noise / 2.0 * batch.least_contrast
    if is_suited { look_at_batch(edit tally, sweep, batch) }
    from = batch.next_batch else return
  }
}

fn look_at_batch(edit tally: Tally, sweep: Sweep, batch: Edges) {
  claim has_gathered(tally, old tally)

  steadiest = follow(batch)
  if steadiest is some(stroke) { look_along_variants(edit tally, sweep, stroke) }
  if second_choice(batch, steadiest) is some(stroke) {
    look_along_variants(edit tally, sweep, stroke)
  }
}

// Up to this many of a stroke's landmarks are supposed to have been moved by scuffs.
const most_moved_landmarks = 2

// The same landmarks could come from a lurch, a smooth stroke or scuffs, so the samples decide.
fn look_along_variants(edit tally: Tally, sweep: Sweep, found: Stroke) {
  claim has_gathered(tally, old tally)

  for suddenness in Suddenness.all {
    invariant has_gathered(tally, old tally)

    if found.with_lurch(suddenness) is some(lurching) { look_along(edit tally, sweep, lurching) }
  }

  var stroke = found
  look_along(edit tally, sweep, stroke)
  for _ in 0..most_moved_landmarks {
    stroke = stroke.steadied() else return
    look_along(edit tally, sweep, stroke)
  }
}

// The label may be either way round.
fn look_along(edit tally: Tally, sweep: Sweep, stroke: Stroke) {
  claim has_gathered(tally, old tally)

  extent = Extent { start: stroke.time_at(0.0), end: stroke.time_at(F64(ean13.label_modules)) }
  flaws = flaws_of(stroke)
  var strip = measure(sweep, stroke)
  if take_look(strip, flaws) is some(look) { tally.add(look, extent) }
  strip[..].reverse()
  if take_look(strip, flaws) is some(look) { tally.add(look, extent) }
}

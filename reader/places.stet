// Keeps the best look at each place in a sweep, to notice one that crosses two labels.
// sightings.stet says which looks count as labels.

import ./ean13 { Digits }
import ./sightings { Extent, Sighting }

// A look at one label may take in the next one's first bars, so a slight overlap doesn't count.
fn is_same_place(a: Extent, b: Extent) -> Bool {
  shorter = min(a.end - a.start, b.end - b.start)
  min(a.end, b.end) - max(a.start, b.start) > 0.1 * shorter
}

// Whether another look fits better, and they share over a tenth of the shorter one's samples. The
// earlier one wins a tie.
pub spec fn is_outdone(looks: [Sighting], at: Int) -> Bool {
  require 0 <= at < looks.size

  look = looks[at]
  any other_at, other in looks {
    (a, b) = (look.extent, other.extent)
    min(a.end, b.end) - max(a.start, b.start) > 0.1 * min(a.end - a.start, b.end - b.start)
      and other.ranking.misfit < look.ranking.misfit + if other_at < at { 1 } else { 0 }
  }
}

const most_places = 8

// There's no heap, so this is all that's kept of the labels that lost their places to others.
type CrowdedOut = nothing | only(Digits) | several

fn CrowdedOut.contradicts(self, digits: Digits) -> Bool {
  match self {
    :nothing => false
    :only(number) => number != digits
    :several => true
  }
}

pub type Places {
  kept: [Sighting?; most_places] = [none; most_places],
  crowded_out: CrowdedOut = :nothing,
  // This is only there for the claims, and takes no memory.
  pub readonly history: ProofOnly<List<Sighting>> = proof_only([]),
}
  // What's kept is a credible look that was really taken.
  claim every place in @kept {
    if place is some(seen) {
      seen.is_credible() and any look in @history { identical(look, seen) }
    }
  }
  claim every digits: Digits {
    if @crowded_out.contradicts(digits) {
      any look in @history { look.suggests_other_than(digits) }
    }
  }
  // A look is only dropped for a better one, or if it can't be a label.
  claim every at, look in @history { is_outdone(@history, at) or @remembers(look) }

spec fn Places.remembers(self, look: Sighting) -> Bool {
  not look.is_label()
    or @crowded_out is :several
    or @crowded_out == :only(look.ranking.digits)
    or any place in @kept { place is some(seen) and identical(seen, look) }
}

pub fn Places.new() -> Places { Places {} }

pub fn Places.add(edit self, look: Sighting) {
  claim identical(@history, old @history + [look])

  Sighting { ranking, extent, .. } = look
  at = @place_for(extent)
  @history = proof_only(@history + [look])
  if not look.is_worth_keeping() { return }

  if @kept[at] is some(seen) {
    if is_same_place(seen.extent, extent) {
      if seen.ranking.misfit <= ranking.misfit { return }
    } else if seen.is_label() {
      number = seen.ranking.digits
      @crowded_out = if @crowded_out.contradicts(number) { :several } else { :only(number) }
    }
  }

  @kept[at] = look
}

fn Places.place_for(self, extent: Extent) -> Int {
  claim 0 <= result < most_places

  for at, place in @kept {
    seen = place else return at
    if is_same_place(seen.extent, extent) { return at }
  }

  @spare_place()
}

// No better look can correct a number that's been crowded out, so this prefers a place that has no
// label, or whose number was seen twice.
fn Places.spare_place(self) -> Int {
  claim 0 <= result < most_places

  for at, place in @kept {
    seen = place else return at
    is_repeat = @kept[..at].any(earlier => earlier?.ranking.digits == seen.ranking.digits)
    if is_repeat or not seen.is_label() { return at }
  }

  0
}

pub fn Places.has_other_label(self, digits: Digits) -> Bool {
  // A label that's been seen is never forgotten, unless a better look at it says otherwise.
  claim every at, look in @history {
    if look.shows_other_than(digits) and not is_outdone(@history, at) { result }
  }

  // Nor is one made up.
  claim if result {
    any look in @history { look.suggests_other_than(digits) }
  }

  @crowded_out.contradicts(digits)
    or @kept.any(place => place is some(seen) and seen.is_label_other_than(digits))
}

// Whether the labels at two places plainly differ in some symbol. This needs neither one's number,
// so it tells two damaged labels from one that was crossed twice.
pub fn Places.has_disagreement(self) -> Bool {
  for at, place in @kept {
    seen = place?.impression() else continue
    for earlier in @kept[..at] {
      if earlier?.impression() is some(other) and seen.disagrees_with(other) { return true }
    }
  }

  false
}

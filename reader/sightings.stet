// Tells one label from another by where it was seen, to notice a sweep that crosses two of them.

import ./ean13 { Digits }
import ./ranking { Ranking }

// The times at which a label's bars start and end.
pub data Extent { start: F64, end: F64 }

fn Extent.overlaps(self, other: Extent) -> Bool { @start < other.end and other.start < @end }

// The best look so far at one place in the sweep.
data Sighting { ranking: Ranking, extent: Extent }

// A label is seen through slightly different filters when it isn't alone, so this asks for only
// half of the lead that would get it read.
fn Sighting.is_clear(self) -> Bool { @ranking.rival - @ranking.misfit >= 50 }

// Anything less may be just other print.
fn Sighting.is_label(self) -> Bool { @is_clear() or @ranking.misfit <= 600 }

// Whether this is a label with some other number. Wear may leave a few digits of a well-fitting
// label in doubt, but not five.
fn Sighting.contradicts(self, digits: Digits) -> Bool {
  var unlike = 0
  for at, digit in digits {
    if @ranking.digits[at] != digit { unlike += 1 }
  }

  @is_label() and unlike >= if @is_clear() { 1 } else { 5 }
}

const most_places = 8

// There's no heap, so this is all that's kept of the labels that lost their places to others.
type CrowdedOut = nothing | only(Digits) | several

fn CrowdedOut.contradicts(self, digits: Digits) -> Bool {
  match self {
    :nothing => false
    :only(number) => number != digits
    :several => true
  }
}

pub type Sightings {
  places: [Sighting?; most_places] = [none; most_places],
  crowded_out: CrowdedOut = :nothing,
}

pub fn Sightings.new() -> Sightings { Sightings {} }

pub fn Sightings.add(edit self, ranking: Ranking, extent: Extent) {
  for edit place in @places {
    if place is some(seen) {
      if not seen.extent.overlaps(extent) { continue }
      if seen.ranking.misfit <= ranking.misfit { return }
    }

    place = Sighting { ranking, extent }
    return
  }

  spare = @spare_place()
  if @places[spare] is some(seen) and seen.is_label() {
    number = seen.ranking.digits
    @crowded_out = if @crowded_out.contradicts(number) { :several } else { :only(number) }
  }

  @places[spare] = Sighting { ranking, extent }
}

// No better look can correct a number that's been crowded out, so this prefers a place that has no
// label, or whose number was seen twice.
fn Sightings.spare_place(self) -> Int {
  claim 0 <= result < most_places

  for at, place in @places {
    seen = place else return at
    is_repeat = @places[..at].any(earlier => earlier?.ranking.digits == seen.ranking.digits)
    if is_repeat or not seen.is_label() { return at }
  }

  0
}

pub fn Sightings.has_other_label(self, digits: Digits) -> Bool {
  @crowded_out.contradicts(digits)
    or @places.any(place => place is some(seen) and seen.contradicts(digits))
}

// Tells one label from another by where it was seen, to notice a sweep that crosses two of them.

import ./ean13 { Digits }
import ./ranking { Ranking }

// The times at which a label's bars start and end.
pub data Extent { start: F64, end: F64 }

fn Extent.overlaps(self, other: Extent) -> Bool { @start < other.end and other.start < @end }

// The best look so far at one place in the sweep.
data Sighting { ranking: Ranking, extent: Extent }

// A label is seen through slightly different filters when it isn't alone, so this asks for only
// half of the lead that would get it read.
fn Sighting.is_clear(self) -> Bool { @ranking.rival - @ranking.misfit >= 50 }

// Whether this is a label with some other number. Wear may leave a few digits of a well-fitting
// label in doubt, but not five.
fn Sighting.contradicts(self, digits: Digits) -> Bool {
  var unlike = 0
  for at, digit in digits {
    if @ranking.digits[at] != digit { unlike += 1 }
  }

  if @is_clear() { unlike > 0 } else { unlike >= 5 and @ranking.misfit <= 600 }
}

const most_places = 8

pub type Sightings { places: [Sighting?; most_places] = [none; most_places] }

pub fn Sightings.new() -> Sightings { Sightings {} }

pub fn Sightings.add(edit self, ranking: Ranking, extent: Extent) {
  for edit place in @places {
    if place is some(seen) {
      if not seen.extent.overlaps(extent) { continue }
      if seen.ranking.misfit <= ranking.misfit { return }
    }

    place = Sighting { ranking, extent }
    return
  }

  @places[@spare_place()] = Sighting { ranking, extent }
}

// There's no heap, so a sweep across very many labels forgets one that's doubtful or repeated. If
// there's none such, those that are left still contradict every number.
fn Sightings.spare_place(self) -> Int {
  claim 0 <= result < most_places

  for at, place in @places {
    seen = place else return at
    is_repeat = @places[..at].any(earlier => earlier?.ranking.digits == seen.ranking.digits)
    if is_repeat or not seen.is_clear() { return at }
  }

  0
}

pub fn Sightings.has_other_label(self, digits: Digits) -> Bool {
  @places.any(place => place is some(seen) and seen.contradicts(digits))
}

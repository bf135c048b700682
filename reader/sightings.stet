// Tells one label from another by where it was seen, to notice a sweep that crosses two of them.

import ./ean13 { Digits, Slot, symbol_count, symbol_in, symbol_kinds }
import ./impression { Fit, Impression, SymbolScores, misfit_of_a_doubt }
import ./ranking { Misfits, Ranking, most_misfit }

// The times at which a label's bars start and end.
pub data Extent { start: F64, end: F64 }

// A look at one label may take in the next one's first bars, so a slight overlap doesn't count.
fn Extent.is_same_place(self, other: Extent) -> Bool {
  shorter = min(@end - @start, other.end - other.start)
  min(@end, other.end) - max(@start, other.start) > 0.1 * shorter
}

// One look at one place in the sweep.
pub data Sighting { misfits: Misfits, ranking: Ranking, extent: Extent }

// The rule for a second label, which the code doesn't share. The look is nearly believable and
// clearly another number. Or it fits well and is unlike this one: in five digits, or by a misfit of
// 100. Or eight of its symbols stand out, and one that does isn't this number's.
pub spec fn Sighting.shows_other_than(self, digits: Digits) -> Bool {
  Ranking { digits: shown, misfit, rival } = @ranking
  unlike = range_list(0, 13).count(at => shown[at] != digits[at])
  (misfit <= 1000 and rival >= misfit + 50 and shown != digits)
    or (misfit <= 600 and unlike >= 5)
    or (misfit <= 600 and @misfits.of(digits) >= misfit + 100 and shown != digits)
    or (@shows_eight_symbols() and @stands_out_against(digits))
}

spec fn Sighting.stands_out_against(self, digits: Digits) -> Bool {
  any slot in 0..12 {
    @stands_out(slot) and symbol_in(@ranking.digits, slot) != symbol_in(digits, slot)
  }
}

// In this slot, the look's best reading has the lead that makes a symbol clear to an attempt.
spec fn Sighting.stands_out(self, slot: Slot) -> Bool {
  own = symbol_in(@ranking.digits, slot)
  every other in 0..30 {
    other == own
      or @misfits.of_symbol(slot, other)
        >= @misfits.of_symbol(slot, own) + 120 + @misfits.common / 4
  }
}

spec fn Sighting.shows_eight_symbols(self) -> Bool {
  @ranking.misfit <= 1700 and range_list(0, 12).count(slot => @stands_out(slot)) >= 8
}

// The look fits another number best, and it's nearly believable, or has eight clear symbols.
pub spec fn Sighting.suggests_other_than(self, digits: Digits) -> Bool {
  @is_credible() and @ranking.digits != digits
}

spec fn Sighting.is_credible(self) -> Bool { @ranking.misfit <= 1000 or @shows_eight_symbols() }

// Whether another look fits better, and they share over a tenth of the shorter one's samples. The
// earlier one wins a tie.
pub spec fn is_outdone(looks: [Sighting], at: Int) -> Bool {
  require 0 <= at < looks.size

  look = looks[at]
  any other_at, other in looks {
    (a, b) = (look.extent, other.extent)
    min(a.end, b.end) - max(a.start, b.start) > 0.1 * min(a.end - a.start, b.end - b.start)
      and other.ranking.misfit < look.ranking.misfit + if other_at < at { 1 } else { 0 }
  }
}

// A label is seen through slightly different filters when it isn't alone, so these ask for only
// half of the lead that would get it read, and allow a slightly worse fit.
fn Sighting.is_clear(self) -> Bool { @ranking.rival - @ranking.misfit >= 50 }
fn Sighting.is_nearly_believable(self) -> Bool { @ranking.misfit <= most_misfit + 100 }

fn Sighting.fit(self) -> Fit { Fit { misfit: @ranking.misfit, common: @misfits.common } }

fn Sighting.has_clear_symbol(self, slot: Slot) -> Bool {
  claim result == @stands_out(slot)

  own = symbol_in(@ranking.digits, slot)
  outside = @ranking.misfit - @misfits.of_symbol(slot, own)
  for other in 0..symbol_kinds {
    if other != own and not @fit().rules_out(outside + @misfits.of_symbol(slot, other)) {
      return false
    }
  }

  true
}

// That's one more than a sweep that counts may have, since three blots can put a fourth symbol in
// doubt.
const most_doubts = 4

// Damage can make a label unbelievable as a whole, and leave most of its symbols clear.
fn Sighting.is_clear_apart_from_damage(self) -> Bool {
  claim result == @shows_eight_symbols()

  if @ranking.misfit > most_misfit + misfit_of_a_doubt * most_doubts { return false }

  var clear = 0
  for slot in 0..symbol_count {
    if @has_clear_symbol(slot) { clear += 1 }
  }

  clear >= symbol_count - most_doubts
}

fn Sighting.is_whole_label(self) -> Bool {
  @is_nearly_believable() and (@is_clear() or @ranking.misfit <= 600)
}

// Anything less may be just other print.
fn Sighting.is_label(self) -> Bool { @is_whole_label() or @is_clear_apart_from_damage() }

// Whether this is a label with some other number. Wear may leave a few digits of a well-fitting
// label in doubt, but not five, and its doubt about one digit doesn't excuse a plain difference in
// another.
fn Sighting.contradicts(self, digits: Digits) -> Bool {
  claim result == @shows_other_than(digits)

  var unlike = 0
  for at, digit in digits {
    if @ranking.digits[at] != digit { unlike += 1 }
  }

  is_plain = @is_clear() or @misfits.total(digits) - @ranking.misfit >= 100
  (@is_whole_label() and unlike >= if is_plain { 1 } else { 5 })
    or (@is_clear_apart_from_damage() and @clearly_differs_from(digits))
}

fn Sighting.clearly_differs_from(self, digits: Digits) -> Bool {
  claim result == @stands_out_against(digits)

  for slot in 0..symbol_count {
    if symbol_in(@ranking.digits, slot) != symbol_in(digits, slot) and @has_clear_symbol(slot) {
      return true
    }
  }

  false
}

// What this look alone says of each symbol, if it's of a label.
fn Sighting.impression(self) -> Impression? {
  if not @is_label() { return none }

  var scores = SymbolScores()
  scores.add(@misfits)
  scores.impression(@fit())
}

const most_places = 8

// There's no heap, so this is all that's kept of the labels that lost their places to others.
type CrowdedOut = nothing | only(Digits) | several

fn CrowdedOut.contradicts(self, digits: Digits) -> Bool {
  match self {
    :nothing => false
    :only(number) => number != digits
    :several => true
  }
}

pub type Sightings {
  places: [Sighting?; most_places] = [none; most_places],
  crowded_out: CrowdedOut = :nothing,
  // This is only there for the claims, and takes no memory.
  pub readonly history: ProofOnly<List<Sighting>> = proof_only([]),
}
  // What's kept is a credible look that was really taken.
  claim every place in @places {
    if place is some(seen) {
      seen.is_credible() and any look in @history { identical(look, seen) }
    }
  }
  claim every digits: Digits {
    if @crowded_out.contradicts(digits) {
      any look in @history { look.suggests_other_than(digits) }
    }
  }
  // A look is only dropped for a better one, or if it can't be a label.
  claim every at, look in @history { is_outdone(@history, at) or @remembers(look) }

spec fn Sightings.remembers(self, look: Sighting) -> Bool {
  not look.is_label()
    or @crowded_out is :several
    or @crowded_out == :only(look.ranking.digits)
    or any place in @places { place is some(seen) and identical(seen, look) }
}

pub fn Sightings.new() -> Sightings { Sightings {} }

pub fn Sightings.add(edit self, look: Sighting) {
  claim identical(@history, old @history + [look])

  Sighting { ranking, extent, .. } = look
  at = @place_for(extent)
  @history = proof_only(@history + [look])
  if not look.is_nearly_believable() and not look.is_clear_apart_from_damage() { return }

  if @places[at] is some(seen) {
    if seen.extent.is_same_place(extent) {
      if seen.ranking.misfit <= ranking.misfit { return }
    } else if seen.is_label() {
      number = seen.ranking.digits
      @crowded_out = if @crowded_out.contradicts(number) { :several } else { :only(number) }
    }
  }

  @places[at] = look
}

fn Sightings.place_for(self, extent: Extent) -> Int {
  claim 0 <= result < most_places

  for at, place in @places {
    seen = place else return at
    if seen.extent.is_same_place(extent) { return at }
  }

  @spare_place()
}

// No better look can correct a number that's been crowded out, so this prefers a place that has no
// label, or whose number was seen twice.
fn Sightings.spare_place(self) -> Int {
  claim 0 <= result < most_places

  for at, place in @places {
    seen = place else return at
    is_repeat = @places[..at].any(earlier => earlier?.ranking.digits == seen.ranking.digits)
    if is_repeat or not seen.is_label() { return at }
  }

  0
}

pub fn Sightings.has_other_label(self, digits: Digits) -> Bool {
  // A label that's been seen is never forgotten, unless a better look at it says otherwise.
  claim every at, look in @history {
    if look.shows_other_than(digits) and not is_outdone(@history, at) { result }
  }

  // Nor is one made up.
  claim if result {
    any look in @history { look.suggests_other_than(digits) }
  }

  @crowded_out.contradicts(digits)
    or @places.any(place => place is some(seen) and seen.contradicts(digits))
}

// Whether the labels at two places plainly differ in some symbol. This needs neither one's number,
// so it tells two damaged labels from one that was crossed twice.
pub fn Sightings.has_disagreement(self) -> Bool {
  for at, place in @places {
    seen = place?.impression() else continue
    for earlier in @places[..at] {
      if earlier?.impression() is some(other) and seen.disagrees_with(other) { return true }
    }
  }

  false
}

// Says whether a look at some place in a sweep shows a second label.

import ./ean13 { Digits, Slot, symbol_count, symbol_in, symbol_kinds }
import ./impression { Fit, Impression, SymbolScores, misfit_of_a_doubt }
import ./ranking { Misfits, Ranking, most_misfit }

// The times at which a label's bars start and end.
pub data Extent { start: F64, end: F64 }

// One look at one place in the sweep.
pub data Sighting { misfits: Misfits, ranking: Ranking, extent: Extent }

// The rule for a second label, which the code doesn't share. The look is nearly believable and
// clearly another number. Or it fits well and is unlike this one: in five digits, or by a misfit of
// 100. Or eight of its symbols stand out, and one that does isn't this number's.
pub spec fn Sighting.shows_other_than(self, digits: Digits) -> Bool {
  Ranking { digits: shown, misfit, rival } = @ranking
  unlike = range_list(0, 13).count(at => shown[at] != digits[at])
  (misfit <= 1000 and rival >= misfit + 50 and shown != digits)
    or (misfit <= 600 and unlike >= 5)
    or (misfit <= 600 and @misfits.of(digits) >= misfit + 100 and shown != digits)
    or (@shows_eight_symbols() and @stands_out_against(digits))
}

spec fn Sighting.stands_out_against(self, digits: Digits) -> Bool {
  any slot in 0..12 {
    @stands_out(slot) and symbol_in(@ranking.digits, slot) != symbol_in(digits, slot)
  }
}

// In this slot, the look's best reading has the lead that makes a symbol clear to an attempt.
spec fn Sighting.stands_out(self, slot: Slot) -> Bool {
  own = symbol_in(@ranking.digits, slot)
  every other in 0..30 {
    other == own
      or @misfits.of_symbol(slot, other)
        >= @misfits.of_symbol(slot, own) + 120 + @misfits.common / 4
  }
}

spec fn Sighting.shows_eight_symbols(self) -> Bool {
  @ranking.misfit <= 1700 and range_list(0, 12).count(slot => @stands_out(slot)) >= 8
}

// The look fits another number best, and it's nearly believable, or has eight clear symbols.
pub spec fn Sighting.suggests_other_than(self, digits: Digits) -> Bool {
  @is_credible() and @ranking.digits != digits
}

pub spec fn Sighting.is_credible(self) -> Bool { @ranking.misfit <= 1000 or @shows_eight_symbols() }

// A label is seen through slightly different filters when it isn't alone, so these ask for only
// half of the lead that would get it read, and allow a slightly worse fit.
fn Sighting.is_clear(self) -> Bool { @ranking.rival - @ranking.misfit >= 50 }
pub fn Sighting.is_nearly_believable(self) -> Bool { @ranking.misfit <= most_misfit + 100 }

fn Sighting.fit(self) -> Fit { Fit { misfit: @ranking.misfit, common: @misfits.common } }

fn Sighting.has_clear_symbol(self, slot: Slot) -> Bool {
  claim result == @stands_out(slot)

  own = symbol_in(@ranking.digits, slot)
  outside = @ranking.misfit - @misfits.of_symbol(slot, own)
  for other in 0..symbol_kinds {
    if other != own and not @fit().rules_out(outside + @misfits.of_symbol(slot, other)) {
      return false
    }
  }

  true
}

// That's one more than a sweep that counts may have, since three blots can put a fourth symbol in
// doubt.
const most_doubts = 4

// Damage can make a label unbelievable as a whole, and leave most of its symbols clear.
pub fn Sighting.is_clear_apart_from_damage(self) -> Bool {
  claim result == @shows_eight_symbols()

  if @ranking.misfit > most_misfit + misfit_of_a_doubt * most_doubts { return false }

  var clear = 0
  for slot in 0..symbol_count {
    if @has_clear_symbol(slot) { clear += 1 }
  }

  clear >= symbol_count - most_doubts
}

fn Sighting.is_whole_label(self) -> Bool {
  @is_nearly_believable() and (@is_clear() or @ranking.misfit <= 600)
}

// Anything less may be just other print.
pub fn Sighting.is_label(self) -> Bool { @is_whole_label() or @is_clear_apart_from_damage() }

// Whether this is a label with some other number. Wear may leave a few digits of a well-fitting
// label in doubt, but not five, and its doubt about one digit doesn't excuse a plain difference in
// another.
pub fn Sighting.contradicts(self, digits: Digits) -> Bool {
  claim result == @shows_other_than(digits)

  var unlike = 0
  for at, digit in digits {
    if @ranking.digits[at] != digit { unlike += 1 }
  }

  is_plain = @is_clear() or @misfits.total(digits) - @ranking.misfit >= 100
  (@is_whole_label() and unlike >= if is_plain { 1 } else { 5 })
    or (@is_clear_apart_from_damage() and @clearly_differs_from(digits))
}

fn Sighting.clearly_differs_from(self, digits: Digits) -> Bool {
  claim result == @stands_out_against(digits)

  for slot in 0..symbol_count {
    if symbol_in(@ranking.digits, slot) != symbol_in(digits, slot) and @has_clear_symbol(slot) {
      return true
    }
  }

  false
}

// What this look alone says of each symbol, if it's of a label.
pub fn Sighting.impression(self) -> Impression? {
  if not @is_label() { return none }

  var scores = SymbolScores()
  scores.add(@misfits)
  scores.impression(@fit())
}

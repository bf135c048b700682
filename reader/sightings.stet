// Says whether a look at some place in a sweep shows a second label.
//
// A second label needn't be good enough to read, but other print mustn't pass for one, and nor must
// a worn crossing of the first. So there are three kinds, and each has its own way to differ.
//
//     The look is a label if              It's another label if
//     1. it's nearly readable             its number differs at all
//     2. it fits well                     its number differs by more than wear explains
//     3. it's clear apart from damage     one of its clear symbols differs

import ./ean13 { Digits, Slot, symbol_count, symbol_in, symbol_kinds }
import ./impression { Fit, Impression, SymbolScores, misfit_of_a_doubt, most_doubts_to_count }
import ./ranking { Misfits, Ranking, least_lead, most_misfit }

// The times at which a label's bars start and end.
pub data Extent { start: F64, end: F64 }

// One look at one place in the sweep.
pub data Sighting { misfits: Misfits, ranking: Ranking, extent: Extent }

// Anything less may be just other print.
pub fn Sighting.is_label(self) -> Bool {
  @is_nearly_readable() or @fits_well() or @is_clear_apart_from_damage()
}

// Whether this is a label with some other number.
pub fn Sighting.is_label_other_than(self, digits: Digits) -> Bool {
  claim result == @shows_other_than(digits)

  (@is_nearly_readable() and @ranking.digits != digits)
    or (@fits_well() and @differs_beyond_wear(digits))
    or (@is_clear_apart_from_damage() and @differs_in_clear_symbol(digits))
}

// Every label is, and so is a look that only lacks a lead. That can still show that a worse look at
// the same place was wrong.
pub fn Sighting.is_worth_keeping(self) -> Bool {
  @is_nearly_believable() or @is_clear_apart_from_damage()
}

// ---- 1. A label that's nearly readable ----

// A label is seen through slightly different filters when it isn't alone. So it may fit a little
// worse than one that's read, and needs only half of the lead.
const most_second_label_misfit = most_misfit + 100
const least_second_label_lead = least_lead / 2

fn Sighting.is_nearly_believable(self) -> Bool { @ranking.misfit <= most_second_label_misfit }

fn Sighting.is_nearly_readable(self) -> Bool {
  @is_nearly_believable() and @ranking.lead() >= least_second_label_lead
}

// ---- 2. A label that fits well, though some digits may be close calls ----

// Other print seldom fits any number this well, so such a look needs no lead.
const most_good_misfit = 600

// Wear may leave a few digits of such a label in doubt, but not this many.
const fewest_digits_beyond_wear = 5

fn Sighting.fits_well(self) -> Bool { @ranking.misfit <= most_good_misfit }

// Fewer digits will do if the look's own number is well ahead of this one, since a doubt about one
// digit doesn't excuse a plain difference in another.
fn Sighting.differs_beyond_wear(self, digits: Digits) -> Bool {
  var unlike = 0
  for at, digit in digits {
    if @ranking.digits[at] != digit { unlike += 1 }
  }

  unlike >= fewest_digits_beyond_wear
    or (unlike > 0 and @misfits.total(digits) - @ranking.misfit >= least_lead)
}

// ---- 3. A label whose symbols are mostly clear, though damage makes it unbelievable whole ----

// Three blots can put a fourth symbol in doubt.
const most_second_label_doubts = most_doubts_to_count + 1

fn Sighting.is_clear_apart_from_damage(self) -> Bool {
  claim result == @shows_eight_symbols()

  if @ranking.misfit > most_misfit + misfit_of_a_doubt * most_second_label_doubts { return false }

  var clear = 0
  for slot in 0..symbol_count {
    if @has_clear_symbol(slot) { clear += 1 }
  }

  clear >= symbol_count - most_second_label_doubts
}

fn Sighting.differs_in_clear_symbol(self, digits: Digits) -> Bool {
  claim result == @shows_symbol_unlike(digits)

  for slot in 0..symbol_count {
    if symbol_in(@ranking.digits, slot) != symbol_in(digits, slot) and @has_clear_symbol(slot) {
      return true
    }
  }

  false
}

// ---- Two ways to judge a symbol, which ask for the same lead ----

// This is for comparing a look with a number. It says whether the best reading's symbol beats all
// the others in its slot, while the rest of that reading stays as it is.
fn Sighting.has_clear_symbol(self, slot: Slot) -> Bool {
  claim result == @shows_symbol(slot)

  own = symbol_in(@ranking.digits, slot)
  outside = @ranking.misfit - @misfits.of_symbol(slot, own)
  for other in 0..symbol_kinds {
    if other != own and not @fit().rules_out(outside + @misfits.of_symbol(slot, other)) {
      return false
    }
  }

  true
}

// This is for comparing two labels when neither has a number. It lists all that each slot may hold,
// so even symbols that are in doubt can disagree. It lets the rest of the reading change to suit
// each symbol, which is slower, and can leave a doubt where `has_clear_symbol` has none.
pub fn Sighting.impression(self) -> Impression? {
  if not @is_label() { return none }

  var scores = SymbolScores()
  scores.add(@misfits)
  scores.impression(@fit())
}

fn Sighting.fit(self) -> Fit { Fit { misfit: @ranking.misfit, common: @misfits.common } }

// ---- The same rules for the claims ----
// These share no constants with the code above, so that one slip can't change both.

// The look is nearly readable as another number. Or it fits well and is unlike this one: in five
// digits, or by a misfit of 100. Or eight of its symbols are clear, and one isn't this number's.
pub spec fn Sighting.shows_other_than(self, digits: Digits) -> Bool {
  Ranking { digits: shown, misfit, rival } = @ranking
  unlike = range_list(0, 13).count(at => shown[at] != digits[at])
  (misfit <= 1000 and rival >= misfit + 50 and shown != digits)
    or (misfit <= 600 and unlike >= 5)
    or (misfit <= 600 and @misfits.of(digits) >= misfit + 100 and shown != digits)
    or (@shows_eight_symbols() and @shows_symbol_unlike(digits))
}

spec fn Sighting.shows_symbol_unlike(self, digits: Digits) -> Bool {
  any slot in 0..12 {
    @shows_symbol(slot) and symbol_in(@ranking.digits, slot) != symbol_in(digits, slot)
  }
}

// In this slot, the look's best reading has the lead that makes a symbol clear to an attempt.
spec fn Sighting.shows_symbol(self, slot: Slot) -> Bool {
  own = symbol_in(@ranking.digits, slot)
  every other in 0..30 {
    other == own
      or @misfits.of_symbol(slot, other)
        >= @misfits.of_symbol(slot, own) + 120 + @misfits.common / 4
  }
}

spec fn Sighting.shows_eight_symbols(self) -> Bool {
  @ranking.misfit <= 1700 and range_list(0, 12).count(slot => @shows_symbol(slot)) >= 8
}

// The look fits another number best, and it's nearly believable, or has eight clear symbols.
pub spec fn Sighting.suggests_other_than(self, digits: Digits) -> Bool {
  @is_credible() and @ranking.digits != digits
}

pub spec fn Sighting.is_credible(self) -> Bool { @ranking.misfit <= 1000 or @shows_eight_symbols() }

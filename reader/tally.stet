// Weighs all the looks that were taken at a sweep, and decides whether to trust the best reading.

import ./ean13 { Digits, has_right_check_digit, passes_check_digit }
import ./impression { Fit, Impression, SymbolScores, misfit_of_a_doubt }
import ./places { Places, is_outdone }
import ./ranking { Misfits, Ranking, least_lead, merge, most_misfit, rank }
import ./refusal { Refusal }
import ./sightings { Extent, Sighting }

// A close call between readings that fit worse than this is no sign that either is right.
const most_ambiguous_misfit = 600

pub type Tally {
  best: Ranking? = none,
  // That of the one look that fits best, of those that can give a number.
  best_giver: Ranking? = none,
  // That look's fit, if its stroke is steady.
  steady_fit: Fit? = none,
  places: Places = Places(),
  symbols: SymbolScores = SymbolScores(),
  // This is only there for the claims, and takes no memory.
  pub readonly looks: ProofOnly<List<Misfits>> = proof_only([]),
}
  claim (@best is none) == @looks.is_empty()
  claim if @best is some(best) {
    any look in @looks { look.of(best.digits) == best.misfit }
  }
  claim if @best is some(best) {
    every look in @looks { is_outranked(look, best) }
  }
  claim if @best is some(best) {
    best.misfit <= best.rival and any look in @looks { look.has_rival(best) }
  }
  claim if @best_giver is some(best) {
    any look in @looks { look.can_give_number and rank(look) == best }
  }
  claim every look in @looks {
    if look.can_give_number {
      @best_giver is some(best) and best.misfit <= rank(look).misfit
    }
  }
  claim if @steady_fit is some(fit) {
    @best_giver?.misfit == fit.misfit and any look in @looks {
      look.can_give_number
        and look.is_steady
        and rank(look).misfit == fit.misfit
        and look.common == fit.common
    }
  }
  claim @symbols.looks == @looks
  claim @places.history.size == @looks.size
  claim every at, look in @looks { @places.history[at].ranking == rank(look) }
  claim every at, look in @looks { @places.history[at].misfits == look }

spec fn is_outranked(look: Misfits, best: Ranking) -> Bool {
  look.of(best.digits) >= min(best.misfit, best.rival)
    and every other: Digits { other == best.digits or look.of(other) >= best.rival }
}

// In some look these digits are believable, and no other number comes close to that in any look,
// whether or not it passes the check digit. The worse the fit, the further ahead they are.
pub spec fn Tally.is_led_by(self, digits: Digits) -> Bool {
  any winning in @looks {
    misfit = winning.of(digits)
    misfit <= 900 and every look in @looks {
      every other: Digits {
        other == digits or look.of(other) >= misfit + 100 + misfit / 16
      }
    }
  }
}

// These digits fit well and nothing fits better, but another number isn't far behind.
pub spec fn Tally.is_close_call(self, digits: Digits) -> Bool {
  any winning in @looks {
    misfit = winning.of(digits)
    misfit <= 600
      and every look in @looks {
        every other: Digits { look.of(other) >= misfit }
      }
      and any look in @looks {
        any other: Digits {
          other != digits and look.of(other) < misfit + 200 + misfit / 16
        }
      }
  }
}

// Some look that's nearly believable, or has eight clear symbols, fits another number best.
pub spec fn Tally.has_seen_other_than(self, digits: Digits) -> Bool {
  any look in @places.history { look.suggests_other_than(digits) }
}

// The look fits some number well, and these digits much worse, however few of them differ.
spec fn fits_other_much_better(look: Misfits, digits: Digits) -> Bool {
  any other: Digits {
    look.of(other) <= 600 and look.of(digits) >= look.of(other) + 100
  }
}

// The best look at some place is of a label with another number.
pub spec fn Tally.crosses_other_than(self, digits: Digits) -> Bool {
  any at, look in @places.history {
    (look.shows_other_than(digits) or fits_other_much_better(@looks[at], digits))
      and not is_outdone(@places.history, at)
  }
}

// These digits are believable in a look that can give a number.
pub spec fn Tally.can_give(self, digits: Digits) -> Bool {
  any look in @looks { look.can_give_number and look.of(digits) <= 900 }
}

// The next three say what it takes to give a number, a bad check digit or an ambiguous sweep.
pub spec fn Tally.is_sure_of(self, digits: Digits) -> Bool {
  @is_led_by(digits) and @can_give(digits) and not @crosses_other_than(digits)
}

pub spec fn Tally.is_misprint(self) -> Bool {
  any digits: Digits { @is_sure_of(digits) and not has_right_check_digit(digits) }
}

pub spec fn Tally.is_ambiguous(self) -> Bool {
  any digits: Digits {
    @is_close_call(digits) or (@is_led_by(digits) and @has_seen_other_than(digits))
  }
}

pub fn Tally.new() -> Tally { Tally {} }

pub fn Tally.add(edit self, look: Misfits, extent: Extent) {
  claim @looks == old @looks + [look]
  claim identical(
    @places.history,
    old @places.history + [Sighting { misfits: look, ranking: rank(look), extent }],
  )

  ranking = rank(look)
  @places.add(Sighting { misfits: look, ranking, extent })
  @looks = proof_only(@looks + [look])
  @best = if @best is some(best) { merge(best, ranking) } else { ranking }
  is_beaten = @best_giver is some(best) and best.misfit <= ranking.misfit
  if look.can_give_number and not is_beaten {
    @best_giver = ranking
    @steady_fit = if look.is_steady {
      Fit { misfit: ranking.misfit, common: look.common }
    } else {
      none
    }
  }

  @symbols.add(look)
}

spec fn wins_outright(best: Ranking) -> Bool {
  best.misfit <= 900 and best.rival >= best.misfit + 100 + best.misfit / 16
}

// The worse the best reading fits, the further ahead it has to be.
fn is_convincing(ranking: Ranking) -> Bool {
  claim result == wins_outright(ranking)

  ranking.is_believable() and ranking.lead() >= least_lead + ranking.misfit / 16
}

// slow/find-near-misses.sh makes a reckless copy of this, by matching three of its lines.
pub fn Tally.verdict(self) -> Digits fails Refusal {
  claim if @best is some(best) {
    if not wins_outright(best) {
      if best.misfit <= 600 { fails :ambiguous } else { fails :unreadable }
    } else if @places.has_other_label(best.digits) {
      fails :ambiguous
    } else if not (@best_giver is some(giver)
        and giver.digits == best.digits
        and wins_outright(giver)) {
      fails :unreadable
    } else if has_right_check_digit(best.digits) {
      succeeds and result == best.digits
    } else {
      fails :bad_check_digit
    }
  } else {
    fails :unreadable
  }

  // Those outcomes again, by the looks themselves and not by what was kept of them.
  claim if succeeds { @is_sure_of(result) and has_right_check_digit(result) }
  claim if fails :bad_check_digit { @is_misprint() }
  claim if fails :ambiguous { @is_ambiguous() }

  best = @best else fail Refusal.unreadable
  if not is_convincing(best) {
    fail if best.misfit > most_ambiguous_misfit { Refusal.unreadable } else { Refusal.ambiguous }
  }

  // The cleaner of two good labels needn't be the one that the picker meant.
  if @places.has_other_label(best.digits) { fail Refusal.ambiguous }

  // The best look may be one that can't give a number, so the best that can has to agree.
  giver = @best_giver else fail Refusal.unreadable
  if giver.digits != best.digits or not is_convincing(giver) { fail Refusal.unreadable }

  if not passes_check_digit(best.digits) { fail Refusal.bad_check_digit }
  best.digits
}

// What a refused sweep is worth to an attempt.
pub type Salvage = nothing | one_label(Impression) | two_labels

// The impression is measured from the best look that can give a number, and its stroke is steady.
pub spec fn Tally.gives(self, seen: Impression) -> Bool {
  any giver in @looks {
    misfit = rank(giver).misfit
    giver.can_give_number
      and giver.is_steady
      and misfit <= 1500
      and seen.is_of(@looks, misfit + 120 + giver.common / 4)
      and every look in @looks { not look.can_give_number or misfit <= rank(look).misfit }
  }
}

pub fn Tally.salvage(self) -> Salvage {
  claim if result is :one_label(seen) { @gives(seen) and seen.doubts() <= 3 }

  // No sweep gives a number by being put together with itself.
  claim if result is :one_label(seen) and seen.doubts() == 0 { @verdict() fails :bad_check_digit }

  // A number that only a second label kept from being given is a sign of two labels.
  claim if @best is some(best) and wins_outright(best) and @crosses_other_than(best.digits) {
    result is :two_labels
  }

  best = @best else return :nothing
  if @places.has_disagreement() { return :two_labels }

  // If the best number is partly a guess, another crossing of the same label may rule it out.
  if @places.has_other_label(best.digits) {
    return if is_convincing(best) { :two_labels } else { :nothing }
  }

  fit = @steady_fit else return :nothing
  seen = @symbols.impression(fit)
  doubts = seen.doubts()
  if not seen.is_mostly_clear() or fit.misfit > most_misfit + misfit_of_a_doubt * doubts {
    return :nothing
  }

  // With no doubt left for another sweep to settle, it would overrule its own refusal.
  if doubts == 0 and not @has_bad_check_digit() { return :nothing }
  :one_label(seen)
}

fn Tally.has_bad_check_digit(self) -> Bool {
  _ = @verdict() catch reason { return reason == :bad_check_digit }
  false
}

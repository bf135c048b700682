// Weighs all the looks that were taken at a sweep, and decides whether to trust the best reading.

import ./ean13 { Digits, has_right_check_digit, passes_check_digit }
import ./ranking { Misfits, Ranking, merge, rank }
import ./refusal { Refusal }
import ./sightings { Extent, Sighting, Sightings, is_outdone }

// A close call between readings that fit worse than this is no sign that either is right.
const most_ambiguous_misfit = 600

pub type Tally {
  best: Ranking? = none,
  sightings: Sightings = Sightings(),
  // This is only there for the claims, and takes no memory.
  looks: ProofOnly<List<Misfits>> = proof_only([]),
}
  claim (@best is none) == @looks.is_empty()
  claim if @best is some(best) {
    any look in @looks { look.of(best.digits) == best.misfit }
  }
  claim if @best is some(best) {
    every look in @looks { is_outranked(look, best) }
  }
  claim @sightings.history.size == @looks.size
  claim every at, look in @looks { @sightings.history[at].ranking == rank(look) }

spec fn is_outranked(look: Misfits, best: Ranking) -> Bool {
  look.of(best.digits) >= min(best.misfit, best.rival)
    and every other: Digits { other == best.digits or look.of(other) >= best.rival }
}

// The best look at some place is of a label with another number.
pub spec fn Tally.crosses_other_than(self, digits: Digits) -> Bool {
  any at, look in @sightings.history {
    look.shows_other_than(digits) and not is_outdone(@sightings.history, at)
  }
}

pub fn Tally.new() -> Tally { Tally {} }

pub fn Tally.add(edit self, look: Misfits, extent: Extent) {
  claim @looks == old @looks + [look]
  claim identical(
    @sightings.history,
    old @sightings.history + [Sighting { ranking: rank(look), extent }],
  )

  ranking = rank(look)
  @sightings.add(ranking, extent)
  @looks = proof_only(@looks + [look])
  @best = if @best is some(best) { merge(best, ranking) } else { ranking }
}

// The worse the best reading fits, the further ahead it has to be.
fn is_convincing(ranking: Ranking) -> Bool {
  ranking.is_believable() and ranking.rival - ranking.misfit >= 100 + ranking.misfit / 16
}

pub fn Tally.verdict(self) -> Digits fails Refusal {
  claim succeeds
    == (@best is some(best)
      and is_convincing(best)
      and not @sightings.has_other_label(best.digits)
      and has_right_check_digit(best.digits))
  claim if succeeds { has_right_check_digit(result) }
  claim if succeeds { not @crosses_other_than(result) }

  // No other number came close in any look, whether or not it passes the check digit.
  claim if succeeds {
    any winning in @looks {
      winning.of(result) <= 900 and every look in @looks {
        every other: Digits {
          other == result or look.of(other) >= winning.of(result) + 100
        }
      }
    }
  }

  best = @best else fail Refusal.unreadable
  if not is_convincing(best) {
    fail if best.misfit > most_ambiguous_misfit { Refusal.unreadable } else { Refusal.ambiguous }
  }

  // The cleaner of two good labels needn't be the one that the picker meant.
  if @sightings.has_other_label(best.digits) { fail Refusal.ambiguous }
  if not passes_check_digit(best.digits) { fail Refusal.bad_check_digit }
  best.digits
}

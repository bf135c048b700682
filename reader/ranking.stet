// Finds the most believable reading and its closest rival.
//
// The check digit plays no part in the ranking. If it broke ties, it would pass one guess in ten,
// and have nothing left to catch the wrong ones with.

import ./ean13 {
  Digit, Digits, Slot, Symbol, SymbolSet, standard_set, symbol_count, symbol_in, symbol_set,
}

// A misfit says how far the samples are from what a reading should look like, and 0 is a perfect
// match. A symbol that's 100 worse than another has about 2.7 times its squared error.
pub const worst_symbol_misfit = 1000

// A look has 361 of these, and eight looks are kept on the stack, so they're small.
pub type SymbolMisfit = i16 where 0 <= it <= worst_symbol_misfit

// No reading comes near this, so it stands for a rival that hasn't been found.
pub const beyond_any_misfit = 20 * worst_symbol_misfit

pub type Misfit = Int where 0 <= it <= beyond_any_misfit

// How badly each symbol matches each slot, in one look at the samples.
pub data Misfits {
  // That of the guards, the margins and the stroke, which is the same for every reading.
  common: SymbolMisfit,
  // The indexes are the slot, the symbol set and the digit.
  symbols: [[[SymbolMisfit; 10]; 3]; symbol_count],
  // A look that can't may still show a rival or a second label. looks.stet sets this and the next.
  can_give_number: Bool = true,
  // A look that isn't steady may give a number, but not a part of one.
  is_steady: Bool = true,
}

fn Misfits.choices(self, first_digit: Digit, slot: Slot) -> [SymbolMisfit; 10] {
  @symbols[slot][Int(symbol_set(first_digit, slot))]
}

pub fn Misfits.of_symbol(self, slot: Slot, symbol: Symbol) -> SymbolMisfit {
  @symbols[slot][symbol / 10][symbol % 10]
}

// A reading's misfit is the common one plus that of each of its symbols.
pub spec fn Misfits.of(self, digits: Digits) -> Int { @of_first(digits, symbol_count) }

spec fn Misfits.of_first(self, digits: Digits, slots: Int) -> Int {
  if slots <= 0 or slots > symbol_count { return @common }
  @of_first(digits, slots - 1)
    + @symbols[slots - 1][Int(standard_set(digits[0], slots - 1))][digits[slots]]
}

// The part of that which isn't one slot's.
pub spec fn Misfits.outside(self, digits: Digits, slot: Slot) -> Int {
  @of(digits) - @symbols[slot][Int(standard_set(digits[0], slot))][digits[slot + 1]]
}

pub fn Misfits.total(self, digits: Digits) -> Misfit {
  claim result == @of(digits)

  var misfit: Int = @common
  for slot in 0..symbol_count { misfit += @choices(digits[0], slot)[digits[slot + 1]] }

  misfit
}

// No reading that has other digits has a misfit below `rival`.
pub data Ranking { digits: Digits, misfit: Misfit, rival: Misfit }

// A reading that fits worse than this isn't believable, however poor its rivals are.
pub const most_misfit = 900

pub fn Ranking.is_believable(self) -> Bool { @misfit <= most_misfit }

// A reading that's less than this far ahead of another is only about as believable.
pub const least_lead = 100

pub fn Ranking.lead(self) -> Int { @rival - @misfit }

// Some other reading really is about as close as the ranking says. Otherwise a ranking could call
// everything a tie.
pub spec fn Misfits.has_rival(self, ranking: Ranking) -> Bool {
  any other: Digits {
    other != ranking.digits and @of(other) <= ranking.rival + 100
  }
}

// Ranks all 10^13 readings, whether or not they pass the check digit.
pub fn rank(misfits: Misfits) -> Ranking {
  claim result.misfit == misfits.of(result.digits)
  claim result.misfit <= result.rival
  claim every other: Digits { other == result.digits or misfits.of(other) >= result.rival }
  claim misfits.has_rival(result)

  var ranking = rank_with_first_digit(misfits, 0)
  for first_digit in 1..10 {
    invariant ranking.misfit == misfits.of(ranking.digits) and ranking.misfit <= ranking.rival
    invariant every other: Digits {
      other[0] >= first_digit or other == ranking.digits or misfits.of(other) >= ranking.rival
    }

    ranking = merge(ranking, rank_with_first_digit(misfits, u8(first_digit)))
  }

  ranking
}

// The first digit fixes each slot's symbol set, so each slot can then be chosen by itself. The
// closest rival differs in just the slot where the choice was closest.
fn rank_with_first_digit(misfits: Misfits, first_digit: Digit) -> Ranking {
  claim result.digits[0] == first_digit
  claim result.misfit == misfits.of(result.digits)
  claim result.misfit <= result.rival
  claim misfits.has_rival(result)
  claim every other: Digits {
    other[0] != first_digit or other == result.digits or misfits.of(other) >= result.rival
  }

  var digits: Digits = [first_digit; 13], lead: SymbolMisfit = worst_symbol_misfit

  // The slot where the choice was closest so far, and the digit that lost there.
  spec var closest: Slot = 0, runner_up: Digit = 0
  for slot in 0..symbol_count {
    // Each digit that's been chosen beats the others for its slot by at least `lead`.
    invariant every done in 0..slot {
      leads_by(misfits.choices(first_digit, done), digits[done + 1], lead)
    }

    invariant slot == 0
      or (closest < slot
        and runner_up != digits[closest + 1]
        and misfits.choices(first_digit, closest)[runner_up]
          <= misfits.choices(first_digit, closest)[digits[closest + 1]] + lead)

    choice = choose(misfits.choices(first_digit, slot))
    digits[slot + 1] = choice.digit
    spec closest = if choice.lead <= lead { slot } else { closest }
    spec runner_up = if choice.lead <= lead { choice.runner_up } else { runner_up }
    lead = min(lead, choice.lead)
  }

  misfit = misfits.total(digits)
  prove every other: Digits {
    other[0] != first_digit or other == digits or misfits.of(other) >= misfit + lead
  } by {
    leads_add_up(misfits, digits, other, lead, symbol_count)
  }

  proof one_change_adds_up(misfits, digits, closest, runner_up, symbol_count)
  Ranking { digits, misfit, rival: misfit + lead }
}

// For each slot, the least misfit that any reading has outside it.
pub fn Misfits.least_outside(self) -> [Misfit; symbol_count] {
  claim every slot in 0..symbol_count {
    every digits: Digits { result[slot] <= @outside(digits, slot) }
  }

  claim every slot in 0..symbol_count {
    any digits: Digits { result[slot] == @outside(digits, slot) }
  }

  var least = @least_outside_with_first_digit(0)
  for first_digit in 1..10 {
    invariant every slot in 0..symbol_count {
      every digits: Digits {
        digits[0] >= first_digit or least[slot] <= @outside(digits, slot)
      }
    }

    invariant every slot in 0..symbol_count {
      any digits: Digits { least[slot] == @outside(digits, slot) }
    }

    others = @least_outside_with_first_digit(u8(first_digit))
    for slot in 0..symbol_count { least[slot] = min(least[slot], others[slot]) }
  }

  least
}

fn Misfits.least_outside_with_first_digit(self, first_digit: Digit) -> [Misfit; symbol_count] {
  claim every slot in 0..symbol_count {
    result[slot] == @outside(rank_with_first_digit(self, first_digit).digits, slot)
  }

  claim every slot in 0..symbol_count {
    every other: Digits {
      other[0] != first_digit or result[slot] <= @outside(other, slot)
    }
  } by {
    best_is_best_outside(self, first_digit, slot)
  }

  Ranking { digits, misfit, .. } = rank_with_first_digit(self, first_digit)
  var outside: [Misfit; symbol_count] = [0; symbol_count]
  for slot in 0..symbol_count {
    outside[slot] = misfit - @of_symbol(slot, symbol_in(digits, slot))
  }

  outside
}

// Otherwise the other reading would beat the best, once it took the best's digit in this slot.
proof fn best_is_best_outside(misfits: Misfits, first_digit: Digit, slot: Slot) {
  spec best = rank_with_first_digit(misfits, first_digit).digits

  claim every other: Digits {
    other[0] != first_digit or misfits.outside(best, slot) <= misfits.outside(other, slot)
  } by {
    one_change_adds_up(misfits, other, slot, best[slot + 1], symbol_count)
  }
}

data Choice { digit: Digit, lead: SymbolMisfit, runner_up: ProofOnly<Digit> }

spec fn leads_by(choices: [SymbolMisfit; 10], digit: Digit, lead: Int) -> Bool {
  every other in 0..10 { other == digit or choices[other] >= choices[digit] + lead }
}

fn choose(choices: [SymbolMisfit; 10]) -> Choice {
  claim leads_by(choices, result.digit, result.lead)
  claim result.runner_up != result.digit
    and choices[result.runner_up] == choices[result.digit] + result.lead

  var best: Digit = 0, second: SymbolMisfit = worst_symbol_misfit
  spec var runner_up: Digit = 1
  for digit in 1..10 {
    invariant best < digit
      and if digit == 1 {
        second == worst_symbol_misfit
      } else {
        runner_up < digit
          and runner_up != best
          and choices[runner_up] == second
          and choices[best] <= second
      }

    spec runner_up = if choices[digit] < choices[best] {
      best
    } else if choices[digit] <= second {
      u8(digit)
    } else {
      runner_up
    }

    second = min(second, max(choices[digit], choices[best]))
    if choices[digit] < choices[best] { best = u8(digit) }
  }

  Choice { digit: best, lead: second - choices[best], runner_up: proof_only(runner_up) }
}

proof fn leads_add_up(
  misfits: Misfits,
  best: Digits,
  other: Digits,
  lead: SymbolMisfit,
  slots: Int,
) {
  require 0 <= slots <= symbol_count
  require every slot in 0..symbol_count {
    leads_by(misfits.choices(best[0], slot), best[slot + 1], lead)
  }

  claim if other[0] == best[0] {
    misfits.of_first(other, slots)
      >= misfits.of_first(best, slots)
        + if every at in 0..=slots { other[at] == best[at] } { 0 } else { lead }
  }

  if slots > 0 { leads_add_up(misfits, best, other, lead, slots - 1) }
}

spec fn with_digit(digits: Digits, slot: Slot, digit: Digit) -> Digits {
  var changed = digits
  changed[slot + 1] = digit
  changed
}

proof fn one_change_adds_up(
  misfits: Misfits,
  digits: Digits,
  slot: Slot,
  digit: Digit,
  slots: Int,
) {
  require 0 <= slots <= symbol_count

  spec choices = misfits.choices(digits[0], slot)

  claim misfits.of_first(with_digit(digits, slot, digit), slots)
    == misfits.of_first(digits, slots)
      + if slot < slots { choices[digit] - choices[digits[slot + 1]] } else { 0 }

  if slots > 0 { one_change_adds_up(misfits, digits, slot, digit, slots - 1) }
}

// Another first digit changes the sets of at least two symbols, so two scuffs that each left a
// close call could add up to a clear lead. Such a rival counts as this much closer than it is.
const first_digit_allowance = 100

// Ranks the readings of both, giving each reading the better of its two misfits.
pub fn merge(a: Ranking, b: Ranking) -> Ranking {
  claim [a, b].any(each => each.digits == result.digits and each.misfit == result.misfit)
  claim result.misfit == min(a.misfit, b.misfit)
  claim result.rival <= min(a.rival, b.rival)
  claim result.rival >= min(
    min(a.rival, b.rival),
    if a.digits == b.digits { a.rival } else { max(a.misfit, b.misfit) - 100 },
  )
  claim a.digits == result.digits or result.rival <= a.misfit
  claim b.digits == result.digits or result.rival <= b.misfit

  (winner, loser) = if b.misfit < a.misfit { (b, a) } else { (a, b) }
  var rival = min(a.rival, b.rival)
  if a.digits != b.digits { rival = min(rival, loser.misfit) }
  if a.digits[0] != b.digits[0] {
    rival = min(rival, max(loser.misfit - first_digit_allowance, winner.misfit))
  }

  Ranking { ..winner, rival }
}

// Judges each symbol by itself, to keep what's clear in a sweep that can't be read as a whole.

import ./ean13 { Digits, Slot, Symbol, symbol_count, symbol_kinds }
import ./ranking { Misfit, Misfits, SymbolMisfit, beyond_any_misfit }

// Which symbols each slot may hold. The samples plainly contradict the others.
pub data Impression { allowed: [[Bool; symbol_kinds]; symbol_count] }

// A symbol is clear if it's the only one that its slot may hold.
pub spec fn Impression.shows(self, slot: Slot, symbol: Symbol) -> Bool {
  every other in 0..symbol_kinds { @allowed[slot][other] == (other == symbol) }
}

pub fn Impression.clear_symbol(self, slot: Slot) -> Symbol? {
  claim if result is some(symbol) { @shows(slot, symbol) }
  claim every symbol in 0..symbol_kinds {
    if @shows(slot, symbol) { result == symbol }
  }

  var found: Symbol? = none
  for symbol in 0..symbol_kinds {
    if not @allowed[slot][symbol] { continue }
    if found is not none { return none }
    found = symbol
  }

  found
}

// How many slots have no clear symbol.
pub fn Impression.doubts(self) -> Int {
  claim result == range_list(0, 12).count(slot => @clear_symbol(slot) is none)

  var doubts = 0
  for slot in 0..symbol_count {
    if @clear_symbol(slot) is none { doubts += 1 }
  }

  doubts
}

// With more doubts, too little of a label is clear for its sweep to count in an attempt.
pub const most_doubts_to_count = 3

// A damaged symbol fits about this much worse than a believable one, which isn't the others' fault.
pub const misfit_of_a_doubt = 200

pub fn Impression.is_mostly_clear(self) -> Bool { @doubts() <= most_doubts_to_count }

// Each slot has a symbol that both allow. It needn't be clear in either.
pub spec fn Impression.agrees_with(self, other: Impression) -> Bool {
  every slot in 0..symbol_count {
    any symbol in 0..symbol_kinds { @allowed[slot][symbol] and other.allowed[slot][symbol] }
  }
}

pub fn Impression.disagrees_with(self, other: Impression) -> Bool {
  claim result == not @agrees_with(other)

  for slot in 0..symbol_count {
    if not @agrees_in(other, slot) { return true }
  }

  false
}

fn Impression.agrees_in(self, other: Impression, slot: Slot) -> Bool {
  for symbol in 0..symbol_kinds {
    if @allowed[slot][symbol] and other.allowed[slot][symbol] { return true }
  }

  false
}

// Some reading in one of the looks has a misfit below `bound`, once this symbol is put in this
// slot. It may be from the wrong set for the reading's first digit. So a symbol has to be told from
// the others by its own bars, and two close calls can't add up to a lead.
pub spec fn fits_below(looks: [Misfits], slot: Slot, symbol: Symbol, bound: Int) -> Bool {
  any look in looks {
    any digits: Digits {
      look.outside(digits, slot) + look.of_symbol(slot, symbol) < bound
    }
  }
}

// It allows just the symbols that fit below `bound`.
pub spec fn Impression.is_of(self, looks: [Misfits], bound: Int) -> Bool {
  every slot in 0..symbol_count {
    every symbol in 0..symbol_kinds {
      @allowed[slot][symbol] == fits_below(looks, slot, symbol, bound)
    }
  }
}

type Scores = [[i16; symbol_kinds]; symbol_count]

// For each slot and symbol, the least such misfit.
pub type SymbolScores {
  least: Scores = [[beyond_any_misfit; symbol_kinds]; symbol_count],
  // This is only there for the claims, and takes no memory.
  pub readonly looks: ProofOnly<List<Misfits>> = proof_only([]),
}
  claim every slot in 0..symbol_count {
    every symbol in 0..symbol_kinds {
      every look in @looks { @least[slot][symbol] <= score_in(look, slot, symbol) }
    }
  }
  claim every slot in 0..symbol_count {
    every symbol in 0..symbol_kinds {
      @least[slot][symbol] == beyond_any_misfit
        or any look in @looks { @least[slot][symbol] == score_in(look, slot, symbol) }
    }
  }

spec fn score_in(look: Misfits, slot: Slot, symbol: Symbol) -> Int {
  look.least_outside()[slot] + look.of_symbol(slot, symbol)
}

pub fn SymbolScores.new() -> SymbolScores { SymbolScores {} }

pub fn SymbolScores.add(edit self, look: Misfits) {
  claim @looks == old @looks + [look]

  @looks = proof_only(@looks + [look])
  @least = lowered_by(look, @least)
}

fn lowered_by(look: Misfits, before: Scores) -> Scores {
  claim every slot in 0..symbol_count {
    every symbol in 0..symbol_kinds {
      result[slot][symbol] == min(before[slot][symbol], score_in(look, slot, symbol))
    }
  }

  outside = look.least_outside()
  var least = before
  for slot in 0..symbol_count {
    var row = before[slot]
    for symbol in 0..symbol_kinds {
      row[symbol] =
        i16(min(Int(before[slot][symbol]), outside[slot] + look.of_symbol(slot, symbol)))
    }

    least[slot] = row
  }

  least
}

// The misfit of a look's best reading, and the part of it that's common to all readings.
pub data Fit { misfit: Misfit, common: SymbolMisfit }

// A symbol is clear if every other in its slot is at least this far behind.
const least_symbol_lead = 120

// The worse a look is, the further behind a symbol has to be. That's judged by the guards and the
// stroke, which blur and noise spoil but damage to another symbol doesn't.
pub fn Fit.rules_out(self, score: Int) -> Bool {
  score >= @misfit + least_symbol_lead + @common / 4
}

pub fn SymbolScores.impression(self, best: Fit) -> Impression {
  claim if best.misfit <= 13_000 { result.is_of(@looks, best.misfit + 120 + best.common / 4) }

  var allowed = [[false; symbol_kinds]; symbol_count]
  for slot in 0..symbol_count {
    for symbol in 0..symbol_kinds {
      allowed[slot][symbol] = not best.rules_out(@least[slot][symbol])
    }
  }

  Impression { allowed }
}

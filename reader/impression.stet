// Judges each symbol by itself, to keep what's clear in a sweep that can't be read as a whole.

import ./ean13 { Slot, Symbol, symbol_count, symbol_kinds }
import ./ranking { Misfit, Misfits, SymbolMisfit, beyond_any_misfit }

// Which symbols each slot may hold. The samples plainly contradict the others.
pub data Impression { allowed: [[Bool; symbol_kinds]; symbol_count] }

// A symbol is clear if it's the only one that its slot may hold.
pub fn Impression.clear_symbol(self, slot: Slot) -> Symbol? {
  var found: Symbol? = none
  for symbol in 0..symbol_kinds {
    if not @allowed[slot][symbol] { continue }
    if found is not none { return none }
    found = symbol
  }

  found
}

// How many slots have no clear symbol.
pub fn Impression.doubts(self) -> Int {
  var doubts = 0
  for slot in 0..symbol_count {
    if @clear_symbol(slot) is none { doubts += 1 }
  }

  doubts
}

// With more doubts, too little of a label is clear for it to count.
const most_doubts = 3

pub fn Impression.is_mostly_clear(self) -> Bool { @doubts() <= most_doubts }

// Whether some slot has no symbol that both allow. It needn't be clear in either.
pub fn Impression.disagrees_with(self, other: Impression) -> Bool {
  for slot in 0..symbol_count {
    if not @agrees_in(other, slot) { return true }
  }

  false
}

fn Impression.agrees_in(self, other: Impression, slot: Slot) -> Bool {
  for symbol in 0..symbol_kinds {
    if @allowed[slot][symbol] and other.allowed[slot][symbol] { return true }
  }

  false
}

// For each slot and symbol, the least misfit of any reading in any look, once that symbol is put in
// that slot. It may be from the wrong set for the reading's first digit. So a symbol has to be told
// from the others by its own bars, and two close calls can't add up to a lead.
pub type SymbolScores {
  least: [[i16; symbol_kinds]; symbol_count] = [[beyond_any_misfit; symbol_kinds]; symbol_count],
}

pub fn SymbolScores.new() -> SymbolScores { SymbolScores {} }

pub fn SymbolScores.add(edit self, look: Misfits) {
  for slot, outside in look.least_outside() {
    for symbol in 0..symbol_kinds {
      @least[slot][symbol] = min(@least[slot][symbol], i16(outside + look.of_symbol(slot, symbol)))
    }
  }
}

// The misfit of a look's best reading, and the part of it that's common to all readings.
pub data Fit { misfit: Misfit, common: SymbolMisfit }

// The worse a look is, the further behind a symbol has to be. That's judged by the guards and the
// stroke, which blur and noise spoil but damage to another symbol doesn't.
fn Fit.rules_out(self, score: Int) -> Bool { score >= @misfit + 120 + @common / 4 }

pub fn SymbolScores.impression(self, best: Fit) -> Impression {
  var allowed = [[false; symbol_kinds]; symbol_count]
  for slot in 0..symbol_count {
    for symbol in 0..symbol_kinds {
      allowed[slot][symbol] = not best.rules_out(@least[slot][symbol])
    }
  }

  Impression { allowed }
}

// Remembers what an attempt's latest sweeps showed of a label, and pieces its number together.

import ./ean13 { Digits, Slot, Symbol, symbol_count, symbol_in }
import ./impression { Impression }

const most_sweeps = 4

// The newest sweep is first.
pub type Pieces { pub readonly sweeps: [Impression?; most_sweeps] = [none; most_sweeps] }
  claim every later in 0..most_sweeps {
    every earlier in later + 1..most_sweeps {
      if @sweeps[earlier] is some(older) {
        @sweeps[later] is some(newer) and older.agrees_with(newer)
      }
    }
  }

pub spec fn Pieces.is_empty(self) -> Bool {
  every sweep in @sweeps { sweep is none }
}

// Each of the number's symbols is clear in some sweep.
pub spec fn Pieces.spells(self, digits: Digits) -> Bool {
  every slot in 0..symbol_count {
    any sweep in @sweeps {
      sweep is some(seen) and seen.shows(slot, symbol_in(digits, slot))
    }
  }
}

// No sweep plainly contradicts any of the number's symbols.
pub spec fn Pieces.allows(self, digits: Digits) -> Bool {
  every slot in 0..symbol_count {
    every sweep in @sweeps {
      if sweep is some(seen) { seen.allowed[slot][symbol_in(digits, slot)] }
    }
  }
}

pub fn Pieces.new() -> Pieces {
  claim result.is_empty()

  Pieces {}
}

// A sweep that disagrees with the new one may be of another carton, and so may all before it.
pub fn Pieces.with_sweep(self, newest: Impression) -> Pieces {
  claim result.sweeps[0] == newest
  claim every at in 1..4 {
    is_kept = every sweep in @sweeps[..at] { sweep is some(seen) and seen.agrees_with(newest) }
    result.sweeps[at] == if is_kept { @sweeps[at - 1] } else { none }
  }

  var sweeps: [Impression?; most_sweeps] = [none; most_sweeps]
  sweeps[0] = newest
  for at in 1..most_sweeps {
    earlier = @sweeps[at - 1] else break
    if earlier.disagrees_with(newest) { break }
    sweeps[at] = earlier
  }

  Pieces { sweeps }
}

// The number whose symbols are each clear in some sweep, whether or not it passes the check digit.
pub fn Pieces.spelled(self) -> Digits? {
  claim if result is some(digits) { @spells(digits) and @allows(digits) }
  claim every digits: Digits {
    if @spells(digits) { result == digits }
  }

  var symbols: [Symbol; symbol_count] = [0; symbol_count]
  for slot in 0..symbol_count { symbols[slot] = try @clear_symbol(slot) }
  ean13.spelled_by(symbols)
}

fn Pieces.clear_symbol(self, slot: Slot) -> Symbol? {
  claim if result is some(symbol) {
    any sweep in @sweeps { sweep is some(seen) and seen.shows(slot, symbol) }
  }

  claim every sweep in @sweeps {
    if sweep is some(seen) {
      if result is some(symbol) {
        seen.allowed[slot][symbol]
      } else {
        seen.clear_symbol(slot) is none
      }
    }
  }

  for sweep in @sweeps {
    if sweep?.clear_symbol(slot) is some(symbol) { return symbol }
  }

  none
}

// Remembers what an attempt's latest sweeps showed of a label, and pieces its number together.

import ./ean13 { Digits, Slot, Symbol, symbol_count }
import ./impression { Impression }

const most_sweeps = 4

// The newest sweep is first.
pub type Pieces { sweeps: [Impression?; most_sweeps] = [none; most_sweeps] }

pub fn Pieces.new() -> Pieces { Pieces {} }

// A sweep that disagrees with the new one may be of another carton, and so may all before it.
pub fn Pieces.with_sweep(self, newest: Impression) -> Pieces {
  var sweeps: [Impression?; most_sweeps] = [none; most_sweeps]
  sweeps[0] = newest
  for at in 1..most_sweeps {
    earlier = @sweeps[at - 1] else break
    if earlier.disagrees_with(newest) { break }
    sweeps[at] = earlier
  }

  Pieces { sweeps }
}

// The number whose symbols are each clear in some sweep, whether or not it passes the check digit.
pub fn Pieces.spelled(self) -> Digits? {
  var symbols: [Symbol; symbol_count] = [0; symbol_count]
  for slot in 0..symbol_count { symbols[slot] = try @clear_symbol(slot) }
  ean13.spelled_by(symbols)
}

fn Pieces.clear_symbol(self, slot: Slot) -> Symbol? {
  for sweep in @sweeps {
    if sweep?.clear_symbol(slot) is some(symbol) { return symbol }
  }

  none
}

import ./ean13 { Digits }
import ./ranking { Misfits }

pub fn digits_of(text: Str) -> Digits {
  var digits: Digits = [0; 13]
  for at, byte in text.bytes { digits[at] = byte - '0' }
  digits
}

pub fn with_check_digit(digits: Digits) -> Digits {
  var checked = digits
  while not ean13.passes_check_digit(checked) { checked[12] = (checked[12] + 1) % 10 }
  checked
}

// A look in which the guards and the digits' own symbols have this misfit each, and the rest 500.
pub fn look_at(digits: Digits, misfit: ranking.SymbolMisfit = 0) -> Misfits {
  var look = Misfits { common: misfit, symbols: [[[500; 10]; 3]; 12] }
  for slot in 0..12 {
    look.symbols[slot][Int(ean13.symbol_set(digits[0], slot))][digits[slot + 1]] = misfit
  }

  look
}

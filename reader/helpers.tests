import ./ean13 { Digits }
import ./ranking { Misfits }

pub const carton: Digits = digits_of("4006381333931")

// It's the next in the series, so only its last two digits differ.
pub const next_carton: Digits = digits_of("4006381333948")

// These are nothing like those, or each other.
pub const other_carton: Digits = digits_of("9780306406157")
pub const third_carton: Digits = digits_of("5901234123457")

pub fn digits_of(text: Str) -> Digits {
  var digits: Digits = [0; 13]
  for at, byte in text.bytes { digits[at] = byte - '0' }
  digits
}

pub fn bytes_of(digits: Digits) -> [u8; 13] {
  var bytes: [u8; 13] = [0; 13]
  for at, digit in digits { bytes[at] = digit }
  bytes
}

pub fn with_check_digit(digits: Digits) -> Digits {
  var checked = digits
  while not ean13.passes_check_digit(checked) { checked[12] = (checked[12] + 1) % 10 }
  checked
}

// A look in which the guards and the digits' own symbols have this misfit each, and the rest 500.
pub fn look_at(digits: Digits, misfit: ranking.SymbolMisfit = 0) -> Misfits {
  var look = Misfits { common: misfit, symbols: [[[500; 10]; 3]; 12] }
  for slot in 0..12 {
    look.symbols[slot][Int(ean13.symbol_set(digits[0], slot))][digits[slot + 1]] = misfit
  }

  look
}

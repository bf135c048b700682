import ./ean13 { Digits }
import ./ranking { Misfits }

pub fn digits_of(text: Str) -> Digits {
  var digits: Digits = [0; 13]
  for at, byte in text.bytes { digits[at] = byte - '0' }
  digits
}

pub fn with_check_digit(digits: Digits) -> Digits {
  var checked = digits
  while not ean13.passes_check_digit(checked) { checked[12] = (checked[12] + 1) % 10 }
  checked
}

// A look in which the guards and the digits' own symbols have this misfit each, and the rest 500.
pub fn look_at(digits: Digits, misfit: ranking.SymbolMisfit = 0) -> Misfits {
  var look = Misfits { common: misfit, symbols: [[[500; 10]; 3]; 12] }
  for slot in 0..12 {
    look.symbols[slot][Int(ean13.symbol_set(digits[0], slot))][digits[slot + 1]] = misfit
  }

  look
}

// A steady sweep of a flawless label, with 11 blank modules at each end. The blur is a Gaussian's
// standard deviation in modules, and the pace is in samples per module.
pub fn blurred(digits: Digits, blur: F64, pace: Size = 4) -> List<u16> {
  bars = ean13.label_bars(digits)
  List.filled_by(117 * pace, at => {
    place = (F64(at) + 0.5) / F64(pace) - 11.0
    var ink = 0.0
    for module, is_bar in bars {
      past = place - F64(module)
      if is_bar and past.abs() < 8.0 * blur + 1.0 {
        ink += share_below(past / blur) - share_below((past - 1.0) / blur)
      }
    }

    u16((1000.0 - 800.0 * ink).round().to_int(200, 1000) else panic("the ink is from 0 to 1"))
  })
}

fn share_below(deviations: F64) -> F64 { (1.0 + (deviations / 2.0.sqrt()).erf()) / 2.0 }

import ./ean13 { Digits }

pub fn digits_of(text: Str) -> Digits {
  var digits: Digits = [0; 13]
  for at, byte in text.bytes { digits[at] = byte - '0' }
  digits
}

import ./helpers { digits_of }

fn picture(bars: [Bool]) -> Text {
  bars.map(is_bar => if is_bar { "1" } else { "0" }).join("")
}

test "a label is drawn module for module" {
  // A first digit of 4 means the sets L, G, L, L, G and G.
  left = "0001101" + "0100111" + "0111101" + "0110111" + "0010001" + "0110011"
  right = "1110010" + "1110010" + "1000010" + "1011100" + "1000010" + "1100110"
  expect picture(label_bars(digits_of("4003871003431"))) == "101{left}01010{right}101"
}

test "a mirrored symbol is a right one backward" {
  digit = u8(each(0..10))
  expect symbol_bars(:left_mirrored, digit)[..].reversed() == symbol_bars(:right, digit)[..]
}

test "a symbol's neighboring modules are the same on every label" (digits: Digits, slot: Slot) {
  start = first_module(slot)
  expected = symbol_bars(symbol_set(digits[0], slot), digits[1 + slot])
  expect label_bars(digits)[start - 1..start + 8] == expected[..]
}

test "real numbers pass the check digit" {
  expect passes_check_digit(digits_of(each("4006381333931", "9780306406157", "0036000291452")))
  expect not passes_check_digit(digits_of("4006381333932"))
}

test "a number's symbols spell it, unless one is from another set" (digits: Digits) {
  var symbols: [Symbol; symbol_count] = [0; symbol_count]
  for slot in 0..symbol_count { symbols[slot] = symbol_in(digits, slot) }
  expect spelled_by(symbols) == digits

  slot = each(0..6)
  symbols[slot] = (symbols[slot] + 10) % 20
  expect spelled_by(symbols) is none
}

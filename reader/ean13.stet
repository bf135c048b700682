// The EAN-13 format. A label is 95 modules wide, and each module is all bar or all space.
//
//     101 | six symbols of 7 modules | 01010 | six symbols of 7 modules | 101
//
// The 12 symbols are the last 12 digits. The first digit is given by which symbols are mirrored.

pub const label_modules = 95
pub const symbol_modules = 7
pub const symbol_count = 12

pub type Digit = u8 where it <= 9
pub type Digits = [Digit; 13]

// A symbol's position on the label, from the left.
pub type Slot = Int where 0 <= it < symbol_count

// The standard calls these L, G and R.
pub type SymbolSet = left | left_mirrored | right

// One digit of one set. It's ten times the set's position, plus the digit.
pub type Symbol = Int where 0 <= it < symbol_kinds
pub const symbol_kinds = 30

// Has a bit for each module, where the highest is the leftmost and 1 is a bar.
fn symbol(set: SymbolSet, digit: Digit) -> u8 {
  match set {
    :left => left_symbols[digit]
    :left_mirrored => mirrored_symbols[digit]
    :right => left_symbols[digit] ^ 0b1111111
  }
}

const left_symbols: [u8; 10] = [
  0b0001101, 0b0011001, 0b0010011, 0b0111101, 0b0100011,
  0b0110001, 0b0101111, 0b0111011, 0b0110111, 0b0001011,
]

const mirrored_symbols: [u8; 10] = [
  0b0100111, 0b0110011, 0b0011011, 0b0100001, 0b0011101,
  0b0111001, 0b0000101, 0b0010001, 0b0001001, 0b0010111,
]

// For each first digit, there's a bit for each slot of the left half.
const mirrored_slots: [u8; 10] = [
  0b000000, 0b001011, 0b001101, 0b001110, 0b010011,
  0b011001, 0b011100, 0b010101, 0b010110, 0b011010,
]

// The standard's own table. Claims use this and the code doesn't, so that one slip can't change
// both.
pub spec fn standard_set(first_digit: Digit, slot: Slot) -> SymbolSet {
  letters = match first_digit {
    0 => "LLLLLL"
    1 => "LLGLGG"
    2 => "LLGGLG"
    3 => "LLGGGL"
    4 => "LGLLGG"
    5 => "LGGLLG"
    6 => "LGGGLL"
    7 => "LGLGLG"
    8 => "LGLGGL"
    else => "LGGLGL"
  }

  if slot >= 6 { :right } else if letters[slot] == 'G' { :left_mirrored } else { :left }
}

pub fn symbol_set(first_digit: Digit, slot: Slot) -> SymbolSet {
  claim result == standard_set(first_digit, slot)

  if slot >= 6 { return :right }
  if ((mirrored_slots[first_digit] >> (5 - slot)) & 1) == 1 { :left_mirrored } else { :left }
}

// The symbol that a number has in a slot.
pub fn symbol_in(digits: Digits, slot: Slot) -> Symbol {
  claim result == 10 * Int(standard_set(digits[0], slot)) + digits[slot + 1]

  10 * Int(symbol_set(digits[0], slot)) + digits[slot + 1]
}

// The number that has these symbols. There's none if no first digit gives their sets.
pub fn spelled_by(symbols: [Symbol; symbol_count]) -> Digits? {
  claim every number: Digits { (result == number) == has_symbols(number, symbols) }

  var digits: Digits = [0; 13]
  for slot, symbol in symbols { digits[slot + 1] = u8(symbol % 10) }
  for first_digit in 0..10 {
    digits[0] = u8(first_digit)
    if has_symbols(digits, symbols) { return digits }
  }

  none
}

fn has_symbols(digits: Digits, symbols: [Symbol; symbol_count]) -> Bool {
  claim result == every slot in 0..symbol_count { symbol_in(digits, slot) == symbols[slot] }

  for slot in 0..symbol_count {
    if symbol_in(digits, slot) != symbols[slot] { return false }
  }

  true
}

pub fn first_module(slot: Slot) -> Int {
  claim 3 <= result <= 85

  3 + symbol_modules * slot + if slot >= 6 { 5 } else { 0 }
}

pub fn is_in_symbol(module: Int) -> Bool { 3 <= module < 45 or 50 <= module < 92 }

// Says which of a symbol's modules are bars. It includes one more module on each side, which is
// the same whatever the neighboring digit is.
pub fn symbol_bars(set: SymbolSet, digit: Digit) -> [Bool; 9] {
  var bars = [false; 9]
  bars[0] = set != :right
  for module in 0..symbol_modules {
    bars[1 + module] = ((symbol(set, digit) >> (6 - module)) & 1) == 1
  }

  bars[8] = set == :right
  bars
}

// Says which of a label's modules are bars.
pub fn label_bars(digits: Digits) -> [Bool; label_modules] {
  var bars = [false; label_modules]
  for guard in [0, 2, 46, 48, 92, 94] { bars[guard] = true }
  for slot in 0..symbol_count {
    drawn = symbol_bars(symbol_set(digits[0], slot), digits[1 + slot])
    for module in 0..symbol_modules { bars[first_module(slot) + module] = drawn[1 + module] }
  }

  bars
}

// The last digit is what a printer would work out from the other twelve, by the standard's recipe.
pub spec fn has_right_check_digit(digits: Digits) -> Bool {
  odd = digits[0] + digits[2] + digits[4] + digits[6] + digits[8] + digits[10]
  even = digits[1] + digits[3] + digits[5] + digits[7] + digits[9] + digits[11]
  digits[12] == (10 - (odd + 3 * even) % 10) % 10
}

pub fn passes_check_digit(digits: Digits) -> Bool {
  claim result == has_right_check_digit(digits)

  var sum = 0
  for at in 0..13 {
    sum += Int(digits[at]) * if at % 2 == 0 { 1 } else { 3 }
  }

  sum % 10 == 0
}

// The check digit is the last defense against a scuff that turns one symbol into another.
pub proof fn one_wrong_digit_is_caught(right: Digits, wrong: Digits, at: Int) {
  require 0 <= at < 13 and right[at] != wrong[at]
  require every other in 0..13 { other == at or right[other] == wrong[other] }

  claim not (has_right_check_digit(right) and has_right_check_digit(wrong))
}

// Tests sweeps that cross more than one label, or the same one twice.

import ./answers { confirmed, ordinary }
import ./reader/drawing {
  Margin, Module, Pace, Printing, Surroundings, blank, blended, blotted, clean, drawn, label,
  samples_of, sharp, swept, usual_margin, with_jump,
}
import ./reader/ean13 { Digits }
import ./reader/helpers {
  bytes_of, carton, digits_of, next_carton, other_carton, third_carton, with_check_digit,
}
import ./sweepcode { Attempt, read }

type Position = Int where 0 <= it < 12

// One digit of a number, changed to any other.
data Change { at: Position, step: u8 } where 1 <= step <= 9

fn changed(digits: Digits, at: Int, step: u8) -> Digits {
  var other = digits
  other[at] = (other[at] + step) % 10
  other
}

// A digit that has a symbol, counting the 13 from 1.
type Printed = Int where 2 <= it <= 13

// A flawless label, crossed at one pace and then suddenly at another.
data Crossing { digits: Digits, first_pace: Pace, modules: Module, last_pace: Pace, margin: Margin }

fn Crossing.samples(self) -> List<u16> {
  with_jump(with_check_digit(@digits), 2 * @first_pace, @modules, 2 * @last_pace, @margin)
}

fn number_in(samples: [u16]) -> Digits? {
  read(samples).digits catch _ { none }
}

// ---- Flawless labels ----

test "a sweep across two labels reads only if they agree" {
  expect read(swept(label(carton) + label(other_carton))) fails :ambiguous
  expect read(swept(label(carton) + label(carton).reversed())).digits == carton
}

test "a sweep across a dim label and a bright one reads only if they agree" {
  dim = clean(carton)
  different = dim + clean(third_carton, 3500, 700)
  expect read(each(different, different.reversed())) fails :ambiguous

  same = dim + clean(carton, 3500, 700)
  expect read(each(same, same.reversed())).digits == carton
}

test "two labels read only if they agree, however they're lit" (
  first: Printing,
  second: Printing,
  between: Surroundings,
) {
  lead_in = first.samples() + samples_of(between)
  again = Printing { ..second, digits: first.digits }
  expect read(lead_in + again.samples().reversed()).digits == first.number()
  if second.number() != first.number() { expect read(lead_in + second.samples()) fails :ambiguous }
}

test "a book's price add-on isn't a second label" {
  book = digits_of("9780306406157")
  add_on = drawn("10110110001010110011010001011010010111010110001", margin: 0)
  samples = sharp(blank(11) + label(book, margin: 0) + blank(9) + add_on + blank(11))
  expect samples.size == 692
  expect read(each(samples, samples.reversed())).digits == book
}

// ---- At changing speeds ----

test "a label that's refused for a slow guard still counts as a second label" {
  // The hand speeds up from 9 samples per module to 4, just after the first guard.
  slow = clean(other_carton, pace: 9)
  lurching = with_jump(other_carton, 9, 3, 4)
  expect read(lurching) fails :unreadable

  plain = clean(carton)
  expect read(each(lurching + plain, plain + lurching)) fails :ambiguous
  expect read(lurching + slow).digits == other_carton
}

test "a flawless label is a second label, though the speed changes sharply over it" {
  number = digits_of("9016160261923")
  second = with_jump(number, 3, 51, 9)
  expect read(second).digits == number

  different = clean(carton, pace: 3) + second
  samples = each(different, different.reversed())
  expect read(samples) fails :ambiguous

  var attempt = Attempt.ordinary_expecting(bytes_of(each(carton, number)))
  expect attempt.read(samples) fails :ambiguous

  same = clean(number, pace: 3) + second
  expect read(each(same, same.reversed())).digits == number
}

test "a label is a second label, though a look at it takes in the other's first bar" {
  first = with_jump(digits_of("7902484215679"), 5, 85, 2, margin: 5)
  second = with_jump(digits_of("7902484213675"), 8, 77, 9, margin: 3)
  expect read(first).digits == digits_of("7902484215679")
  expect read(first + second) fails :ambiguous
}

test "two different labels that each read alone are ambiguous together, at any speeds" (
  first: Crossing,
  second: Crossing,
) {
  set_time_limit(120s)
  one = number_in(first.samples()) else return
  other = number_in(second.samples()) else return
  if one == other { return }

  // Either label may be upside down.
  for before in [first.samples(), first.samples().reversed()] {
    for after in [second.samples(), second.samples().reversed()] {
      expect read(before + after) fails :ambiguous
    }
  }
}

// ---- Damaged labels ----

test "a worn label makes a sweep ambiguous, however many good ones it crosses" {
  worn = blended(other_carton, digits_of("9780306708137"))
  expect read(swept(worn)) fails :ambiguous
  row = List.filled(each(1, 10), label(carton)).flat_map(ink => ink)
  expect read(swept(row)).digits == carton
  expect read(swept(each(worn + row, row + worn, row + worn + row))) fails :ambiguous
}

test "a worn label makes a sweep ambiguous, though it's only the next number in a series" {
  // Its last two digits are sharp, and aren't the carton's. Only its eighth is in doubt.
  worn = blended(next_carton, digits_of("4006381733948"))
  expect read(swept(worn)) fails :ambiguous
  expect read(swept(each(worn + label(carton), label(carton) + worn))) fails :ambiguous
}

test "a label with a doubtful symbol is still a second label, however close its number" (
  digits: Digits,
  difference: Change,
  doubt: Change,
) {
  neighbor = with_check_digit(changed(digits, difference.at, difference.step))
  worn = blended(neighbor, changed(neighbor, 1 + doubt.at, doubt.step))
  expect read(swept(worn + label(with_check_digit(digits)))) fails :ambiguous
}

test "a label with a pen line or four blots can still be a second label" {
  var inked = label(digits_of("7889508297180"))
  inked[usual_margin + 3] = 1.0
  samples = each(sharp(inked), blotted(third_carton, [3, 6, 9, 12])) + clean(carton)
  expect samples.size == 936
  expect read(each(samples, samples.reversed())) fails :ambiguous
}

test "three blots on a second crossing of the same label don't stop a read" {
  twice = blotted(carton, each([3, 6, 10], [2, 7, 13], [9, 11, 12])) + clean(carton)
  expect read(each(twice, twice.reversed())).digits == carton
}

test "a label with up to three blots is a second label if they leave a difference showing" (
  digits: Digits,
  changed: Printed,
  other_digits: Digits?,
  blots: [Printed; 3],
  is_turned: Bool,
) {
  // It's either the same number with one digit and the check digit changed, or any other.
  number = with_check_digit(digits)
  var neighbor = copy number
  neighbor[changed - 1] = (neighbor[changed - 1] + 1) % 10
  other = with_check_digit(other_digits else neighbor)

  damaged = blotted(other, blots[..].map(digit => Int(digit)), pace: 3)
  samples = clean(number) + if is_turned { damaged.reversed() } else { damaged }

  // A second crossing that's worn may get even the same number refused.
  if other == number {
    expect (read(samples).digits catch :ambiguous { number }) == number
  }

  for digit in 2..14 {
    if not blots.has(digit) and other[digit - 1] != number[digit - 1] {
      expect read(samples) fails :ambiguous
      return
    }
  }
}

// ---- In an attempt ----

test "a sweep across two different labels makes an attempt forget" {
  both =
    each(clean(carton), blotted(carton, [7])) + each(clean(next_carton), blotted(next_carton, [3]))
  expect ordinary([blotted(carton, [5]), both, blotted(carton, [10])])
    == "ambiguous ambiguous ambiguous"
}

test "a sweep across one damaged label twice doesn't make an attempt forget" {
  twice = blotted(carton, [5, 8]) + blotted(carton, [5, each(3, 8, 12)])
  expect ordinary([blotted(carton, [5]), twice, blotted(carton, [10])]) == "ambiguous ambiguous A"
}

test "a second label with three blots makes a sweep ambiguous, and an attempt forget" {
  pair = blotted(each(third_carton, next_carton), [3, 6, 10]) + clean(carton)
  samples = each(pair, pair.reversed())
  expect read(samples) fails :ambiguous
  expect confirmed([clean(carton), samples, clean(carton)])
    == "needs_confirming ambiguous needs_confirming"
}

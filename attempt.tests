// Tests attempts. model.tests also compares them with a plain model.

import ./answers {
  Carton, a, answer_to, answers_to, b, confirmed, confirmed_expecting, expecting, misprint, name_of,
  ordinary,
}
import ./reader/drawing { blended, blotted, blurred, clean, drawn, label, sharp, start_of }
import ./reader/helpers { bytes_of, digits_of, third_carton }

fn turned(sweeps: [List<u16>]) -> List<List<u16>> { sweeps.map(samples => samples.reversed()) }

// A run of up to four modules that's all one brightness, as under a pen line, a tear or a smudge.
data Stain { first: u8, width: u8, level: u16 }

type Stains = List<Stain> where it.size <= 3

fn stained(digits: Digits, stains: Stains) -> List<u16> {
  var shades = label(digits)
  for stain in stains {
    first = Int(stain.first) % (shades.size - 4)
    shades[first..=first + stain.width % 4].fill(1.0 - F64(stain.level % 801) / 800.0)
  }

  sharp(shades, pace: 3)
}

data Retry { stains: Stains, is_turned: Bool }
type Retries = List<Retry> where it.size <= 5

// ---- Piecing sweeps together ----

test "two sweeps with blots in different places are put together, and then forgotten" {
  brighter = blotted(a, [10], pace: 9).map(level => 3 * level).reversed()
  second = each(blotted(a, [10]), brighter)
  expect ordinary([blotted(a, [5]), second, blotted(a, [5])]) == "ambiguous A ambiguous"
}

test "up to three blots are made up for by a sweep with one elsewhere" {
  set_time_limit(120s)
  first = each(2..14)
  second = each(first..14)
  blots = [first, second, each(second..14)]
  elsewhere = [2, 5, 9, 13].first_where(digit => not blots.has(digit)) else panic("there are four")
  given =
    answers_to(Attempt.ordinary(), [blotted(a, blots, pace: 2), blotted(a, [elsewhere], pace: 2)])

  // These also upset the levels of ink and paper around the sixth digit, which leaves eight clear.
  is_spoiled = blots == [5, 7, 8] or blots == [5, 7, 13]
  expect given[1] == if is_spoiled { "ambiguous" } else { "A" }
}

test "an attempt remembers four sweeps" {
  first = blotted(a, [10, 12])
  again = blotted(a, [5, 10])
  last = blotted(a, [5])
  expect ordinary([first, again, again, last]) == "ambiguous ambiguous ambiguous A"
  expect answers_to(Attempt.ordinary(), [first, again, again, again, last])
    == List.filled(5, "ambiguous")
}

test "doubts never add up, even if they all lean one way" {
  var leaning = label(a)
  leaning[start_of(8) + 4] = 0.45
  leaning[start_of(8) + 5] = 0.55
  samples = each(blotted(a, [13]), sharp(leaning))
  expect answers_to(Attempt.ordinary(), List.filled(10, samples)) == List.filled(10, "ambiguous")
}

test "clear symbols spell no number if their sets fit no first digit" {
  sweeps = [blotted(a, [4]), blotted(digits_of("5006381333930"), [6, 13])]
  expect ordinary(each(copy sweeps[..], turned(sweeps))) == "ambiguous ambiguous"
}

test "a sweep that reads alone gives its number, whatever came before" {
  expect ordinary([blotted(a, [5]), clean(b), blotted(a, [10])]) == "ambiguous B ambiguous"
}

test "one sweep, however often and whichever way round, gets the answer that it does alone" (
  box: Carton,
  stains: Stains,
) {
  samples = stained(box.digits(), stains)
  alone = name_of(read(samples).digits) catch refusal { refusal.name }
  expect answers_to(Attempt.ordinary(), [samples, samples.reversed(), samples])
    == List.filled(3, alone)
}

test "turning sweeps round changes no answer" (is_confirmed: Bool, retries: Retries) {
  set_time_limit(120s)
  forward = retries.map(retry => stained(a, retry.stains))
  mixed = List.filled_by(retries.size, at => {
    if retries[at].is_turned { forward[at].reversed() } else { forward[at] }
  })

  attempt = if is_confirmed { Attempt.confirmed() } else { Attempt.ordinary() }
  expect answers_to(attempt, mixed) == answers_to(attempt, forward)
}

// ---- Which sweeps count ----

test "a whole label with three blots is unreadable, and half of one is incomplete" {
  damaged = blotted(third_carton, [3, 6, 10])
  samples = each(damaged, damaged.reversed())
  expect read(samples) fails :unreadable
  expect ordinary([samples, blotted(third_carton, [5])]) == "unreadable {name_of(third_carton)}"

  half = copy clean(a)[..234]
  expect read(each(half, half.reversed())) fails :incomplete_sweep
}

test "a sweep that doesn't count changes nothing" {
  useless = [copy clean(a)[..234], List.filled(468, u16(1000)), [], blotted(b, [3, 6, 9, 11])]
  expect ordinary([blotted(a, [5])] + useless[..] + [blotted(a, [10])])
    == "ambiguous incomplete_sweep weak_contrast incomplete_sweep incomplete_sweep A"
}

test "an EAN-8 label is incomplete, and doesn't make an attempt forget" {
  ean8 = drawn("1010001011010111101111010110111010101001110111001010001001011100101")
  sweeps = [blotted(a, [5]), sharp(ean8), blotted(a, [10])]
  expect ordinary(each(copy sweeps[..], turned(sweeps))) == "ambiguous incomplete_sweep A"
}

// ---- Sweeps that disagree, and misprints ----

test "a sweep that disagrees with an earlier one replaces it" {
  expect ordinary([blotted(a, [5]), blotted(b, [10]), blotted(b, [5])]) == "ambiguous ambiguous B"
  expect ordinary([blotted(a, [5]), blotted(b, [10]), blotted(a, [10])])
    == "ambiguous ambiguous ambiguous"
}

test "a disagreement forgets the sweeps before that one, and keeps those after it" {
  // A and B differ only in their last two digits, so a sweep that hides those agrees with both.
  expect ordinary([blotted(a, [12, 13]), blotted(a, [5, 12]), blotted(b, [5])])
    == "ambiguous ambiguous ambiguous"
  expect ordinary([blotted(a, [5, 12]), blotted(b, [12, 13]), blotted(b, [5])])
    == "ambiguous ambiguous B"
}

test "a symbol that's in doubt can still contradict a clear one" {
  // The eighth digit is halfway between 4 and 5, and neither is anything like A's 3.
  torn = blended(digits_of("4006381433931"), digits_of("4006381533931"))
  sweeps = [sharp(torn), blotted(a, [5])]
  expect ordinary(each(copy sweeps[..], sweeps.reversed())) == "ambiguous ambiguous"
}

test "a pieced misprint has a bad check digit, and the check digit settles no disagreement" {
  expect ordinary([blotted(misprint, [5]), blotted(misprint, [10])]) == "ambiguous bad_check_digit"
  expect ordinary([blotted(misprint, [5]), blotted(a, [10])]) == "ambiguous ambiguous"
  expect ordinary([blotted(a, [5]), blotted(misprint, [10])]) == "ambiguous ambiguous"
}

test "a misprint's sweeps are remembered until one disagrees with them" {
  sweeps = [clean(misprint), blotted(misprint, [5]), blotted(a, [5]), blotted(a, [10])]
  expect ordinary(each(copy sweeps[..], turned(sweeps)))
    == "bad_check_digit bad_check_digit ambiguous A"
}

// ---- Confirming ----

test "a confirmed attempt gives a number the second time running, and then starts afresh" {
  expect confirmed([clean(a), clean(a), clean(a)]) == "needs_confirming A needs_confirming"
  expect confirmed([clean(a), clean(b), clean(b)]) == "needs_confirming ambiguous B"
  expect confirmed([clean(a), clean(b), clean(a)]) == "needs_confirming ambiguous ambiguous"
}

test "a pieced number is confirmed only by other sweeps" {
  expect confirmed([blotted(a, [5]), blotted(a, [10]), blotted(a, [5]), blotted(a, [10])])
    == "ambiguous needs_confirming ambiguous A"
}

test "a held number outlasts any refusal but a sweep across two labels" {
  (between, reason) = each(
    (copy clean(a)[..234], "incomplete_sweep"),
    (blotted(b, [5]), "ambiguous"),
    (clean(misprint), "bad_check_digit"),
  )

  expect confirmed([clean(a), between, clean(a)]) == "needs_confirming {reason} A"
  expect confirmed([clean(a), clean(a) + clean(b), clean(a)])
    == "needs_confirming ambiguous needs_confirming"
}

test "blur doesn't confirm another number, or make the right carton the wrong one" {
  number = digits_of("4006381098878")
  samples = blurred(number, 0.7)
  sweeps = [each(samples, samples.reversed()), each(samples, samples.reversed())]
  expect confirmed(sweeps) == "ambiguous ambiguous"
  expect expecting(number, sweeps) == "ambiguous ambiguous"
  expect confirmed_expecting(number, sweeps) == "ambiguous ambiguous"
}

// ---- Expecting a number ----

test "any number but the expected one is the wrong carton, and the attempt goes on" {
  sweeps = [clean(b), clean(a), clean(b), clean(a)]
  expect expecting(a, each(copy sweeps[..], turned(sweeps))) == "wrong_carton A wrong_carton A"
}

test "a pieced number may be the wrong carton, and its sweeps are then forgotten" {
  expect expecting(a, [blotted(a, [5]), blotted(a, [10])]) == "ambiguous A"
  expect expecting(a, [blotted(b, [5]), blotted(b, [10]), blotted(b, [5])])
    == "ambiguous wrong_carton ambiguous"
}

test "a wrong carton also forgets the sweeps at the right one" {
  expect expecting(a, [blotted(a, [5]), clean(b), blotted(a, [10])])
    == "ambiguous wrong_carton ambiguous"
}

test "a sweep that yields no number keeps its reason when one is expected" {
  expect expecting(a, [clean(misprint)]) == "bad_check_digit"
  expect expecting(a, [blotted(misprint, [5]), blotted(misprint, [10])])
    == "ambiguous bad_check_digit"
  expect expecting(a, [copy clean(b)[..234], List.filled(468, u16(1000))])
    == "incomplete_sweep weak_contrast"
}

test "the expected number settles no doubt, and picks neither of two labels" {
  samples = each(blotted(a, [5]), blotted(b, [12, 13]), clean(a) + clean(b))
  expect expecting(a, [samples, samples, clean(b)]) == "ambiguous ambiguous wrong_carton"
}

test "a confirmed attempt says at once that it's the wrong carton" {
  expect confirmed_expecting(a, [clean(b), clean(b), clean(a), clean(a)])
    == "wrong_carton wrong_carton needs_confirming A"

  pieced = [blotted(b, [5]), blotted(b, [10]), blotted(a, [5]), blotted(a, [10]), clean(a)]
  expect confirmed_expecting(a, pieced) == "ambiguous wrong_carton ambiguous needs_confirming A"
}

test "the expected number isn't confirmed across a wrong carton" {
  expect confirmed_expecting(a, [clean(a), clean(b), clean(a), clean(a), clean(b)])
    == "needs_confirming wrong_carton needs_confirming A wrong_carton"
  expect confirmed_expecting(a, [clean(a), blotted(b, [5]), blotted(b, [10]), clean(a)])
    == "needs_confirming ambiguous wrong_carton needs_confirming"
}

test "every number is the wrong carton if what's expected isn't a number" {
  expect expecting(misprint, [clean(a), clean(misprint)]) == "wrong_carton bad_check_digit"

  var ascii = bytes_of(a)
  for edit byte in ascii { byte += '0' }
  expect answers_to(Attempt.ordinary_expecting(each(ascii, [255; 13])), [clean(a)])
    == ["wrong_carton"]
}

test "each of the 13 expected bytes matters, even one that's ten too many" {
  var bytes = bytes_of(a)
  bytes[each(0..13)] += 10
  expect answers_to(Attempt.ordinary_expecting(bytes), [clean(a)]) == ["wrong_carton"]
}

test "a UPC-A label is expected by its 13 digits" {
  upc = digits_of("0036000291452")
  var attempt = Attempt.ordinary_expecting(bytes_of(upc))
  expect attempt.read(clean(upc)).digits == upc
  expect attempt.read(clean(a)) fails :wrong_carton
}

// ---- Several attempts ----

test "two attempts that take turns share nothing" {
  sweeps = [blotted(a, [5]), blotted(a, [10]), blotted(a, [10]), blotted(a, [5]), clean(a)]
  var attempts = [Attempt.confirmed(), Attempt.ordinary_expecting(bytes_of(b))]
  var given = List<Text>()
  for turn, samples in each(copy sweeps[..], turned(sweeps)) {
    given.push(answer_to(edit attempts[turn % 2], samples))
  }

  expect given.join(" ") == "ambiguous ambiguous needs_confirming wrong_carton A"
}

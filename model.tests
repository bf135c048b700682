// Compares attempts with a plain model, which works on digits and not on samples.

import ./answers { Carton, a, answers_to, b, name_of }
import ./reader/drawing { blotted, clean }
import ./reader/ean13 { Digits }
import ./reader/helpers { bytes_of }
import ./sweepcode { Attempt }

// The model's sweeps have nothing wrong with them but blots, which fall on these digits.
type Spot = early | middle | twelfth | last

type Blots = List<Spot> where it.size <= 2
type Swipe = over(Carton, Blots) | part_way | across_both
type Swipes = List<Swipe> where it.size <= 16

fn Spot.digit(self) -> Int { [3, 9, 12, 13][Int(self)] }

fn Swipe.samples(self) -> List<u16> {
  match self {
    :over(box, blots) => blotted(box.digits(), blots.map(spot => spot.digit()), pace: 2)
    :part_way => copy clean(a)[..234]
    :across_both => clean(a) + clean(b)
  }
}

// An attempt's rules, on the digits that can be seen. Its sweeps are in the order they were made.
data Model {
  is_confirmed: Bool,
  wanted: Carton?,
  sweeps: List<List<u8?>> = [],
  held: Digits? = none,
}

fn Model.answer(edit self, swipe: Swipe) -> Text {
  :over(box, blots) = swipe else {
    if swipe is :part_way { return "incomplete_sweep" }
    self = Model { is_confirmed: @is_confirmed, wanted: @wanted }
    return "ambiguous"
  }

  var number = box.digits(), seen: List<u8?> = List.filled_by(13, at => number[at])
  for spot in blots { seen[spot.digit() - 1] = none }
  if not blots.is_empty() or box is :misprinted {
    if @sweeps.find_last_where(earlier => differ(earlier, seen)) is some(at) {
      @sweeps.remove_range(0, at + 1)
    }

    @sweeps.push(seen)
    if @sweeps.size > 4 { @sweeps.remove_range(0, 1) }
    for at in 0..13 {
      number[at] = @sweeps.filter_map(sweep => sweep[at]).first() else return "ambiguous"
    }

    if not ean13.passes_check_digit(number) { return "bad_check_digit" }
  }

  @sweeps.clear()
  earlier = @held.take()
  if @wanted is some(wanted) and wanted.digits() != number { return "wrong_carton" }
  if not @is_confirmed { return name_of(number) }
  if earlier == number { return name_of(number) }
  @held = number
  if earlier is none { "needs_confirming" } else { "ambiguous" }
}

fn differ(earlier: [u8?], later: [u8?]) -> Bool {
  for at, digit in later {
    if digit is not none and earlier[at] is not none and earlier[at] != digit { return true }
  }

  false
}

fn begun(is_confirmed: Bool, wanted: Carton?) -> Attempt {
  box = wanted else return if is_confirmed { Attempt.confirmed() } else { Attempt.ordinary() }
  bytes = bytes_of(box.digits())
  if is_confirmed { Attempt.confirmed_expecting(bytes) } else { Attempt.ordinary_expecting(bytes) }
}

fn compare_with_model(is_confirmed: Bool, wanted: Carton?, swipes: Swipes) {
  var model = Model { is_confirmed, wanted }
  for at, given in answers_to(begun(is_confirmed, wanted), swipes.map(swipe => swipe.samples())) {
    expect given == model.answer(swipes[at])
  }
}

test "an attempt agrees with a plain model" (is_confirmed: Bool, swipes: Swipes) {
  set_time_limit(120s)
  compare_with_model(is_confirmed, none, swipes)
}

test "an attempt that expects a number agrees with the model" (
  is_confirmed: Bool,
  wanted: Carton,
  swipes: Swipes,
) {
  set_time_limit(120s)
  compare_with_model(is_confirmed, wanted, swipes)
}

import ./ean13
import ./helpers { carton, digits_of, look_at, next_carton, other_carton }

const misprint = digits_of("4006381338931")

// Each look is `spacing` samples after the one before, and is 400 long.
fn tally_of(looks: [Misfits], spacing: F64 = 0.0) -> Tally {
  var tally = Tally()
  for at, look in looks {
    start = spacing * F64(at)
    tally.add(look, Extent { start, end: start + 400.0 })
  }

  tally
}

fn verdict_on(looks: [Misfits], spacing: F64 = 0.0) -> Digits { tally_of(looks, spacing).verdict() }

test "a clear reading is given, however many looks agree" {
  expect verdict_on([look_at(carton)]) == carton
  expect verdict_on([look_at(carton, 9), look_at(carton), look_at(carton)]) == carton
}

test "a close rival is refused, even though it fails the check digit" {
  var look = look_at(carton)
  look.symbols[8][Int(ean13.SymbolSet.right)][8] = 99
  expect verdict_on([look]) fails :ambiguous
  look.symbols[8][Int(ean13.SymbolSet.right)][8] = 100
  expect verdict_on([look]) == carton
}

test "a wrong check digit is refused, and not mended with the next best reading" {
  var look = look_at(misprint)
  look.symbols[8][Int(ean13.SymbolSet.right)][3] = 100
  expect verdict_on([look]) fails :bad_check_digit
}

test "a poor fit is refused, however far ahead it is" {
  expect verdict_on([]) fails :unreadable
  expect verdict_on([look_at(carton, 70)]) fails :unreadable
  expect verdict_on([look_at(carton, 69)]) == carton
}

test "two good labels are refused, even if one is much cleaner and is seen again" {
  clean = look_at(carton)
  worn = look_at(other_carton, 40)
  expect verdict_on(each([clean, worn, clean], [worn, clean, clean]), 500.0) fails :ambiguous
}

test "a much worse look at the same bars isn't a second label" {
  expect verdict_on([look_at(other_carton, 40), look_at(carton)], 10.0) == carton
}

test "an unbelievable look doesn't spoil a good one, unless eight of its symbols are clear" {
  poor = look_at(other_carton, 80)
  expect verdict_on([blotted(poor, [0, 1, 3, 8, 9]), look_at(carton)], 500.0) == carton
  expect verdict_on([blotted(poor, [0, 1, 3, 8]), look_at(carton)], 500.0) fails :ambiguous
  expect verdict_on([poor, look_at(carton)], 500.0) fails :ambiguous
  expect verdict_on([look_at(other_carton, 131), look_at(carton)], 500.0) == carton
}

test "a damaged label is only another if one of its clear symbols differs" {
  damaged = look_at(misprint, 60)
  expect verdict_on([blotted(damaged, [1, 3, 8]), look_at(carton)], 500.0) == carton
  expect verdict_on([blotted(damaged, [1, 3, 9]), look_at(carton)], 500.0) fails :ambiguous
}

test "a damaged label isn't forgotten, however many good ones come after it" {
  var looks = List.filled(20, look_at(carton))
  looks[each(0..20)] = blotted(look_at(other_carton, 60), [1, 3, 8])
  expect verdict_on(looks, 500.0) fails :ambiguous
}

test "a second label isn't hidden by a doubtful look at the first" {
  var doubtful = look_at(carton, 30)
  doubtful.symbols[8][Int(ean13.SymbolSet.right)][8] = 40
  var tally = Tally()
  tally.add(doubtful, Extent { start: 0.0, end: 400.0 })
  tally.add(look_at(other_carton, 40), Extent { start: 500.0, end: 900.0 })
  tally.add(look_at(carton), Extent { start: 0.0, end: 400.0 })
  expect tally.verdict() fails :ambiguous
}

test "a poor look at a repeat of the label isn't another number" {
  var tally = Tally()
  tally.add(look_at(carton), Extent { start: 0.0, end: 400.0 })
  tally.add(look_at(carton, 5), Extent { start: 500.0, end: 900.0 })
  tally.add(look_at(misprint, 40), Extent { start: 500.0, end: 900.0 })
  expect tally.verdict() == carton
}

type Spot = Int where 0 <= it < 3
type Wear = i16 where 0 <= it < 70

// A look at one of three spots in a sweep. A doubtful one has a close rival, and a long one takes
// in the next spot's first guard.
data Glimpse { spot: Spot, is_other: Bool, wear: Wear, is_doubtful: Bool, is_long: Bool }

fn number_in(glimpses: [Glimpse]) -> Digits? {
  var tally = Tally()
  for glimpse in glimpses {
    var look = look_at(if glimpse.is_other { other_carton } else { carton }, glimpse.wear)
    if glimpse.is_doubtful {
      look.symbols[8][Int(ean13.SymbolSet.right)][9] = glimpse.wear
    }

    start = 500.0 * F64(glimpse.spot)
    tally.add(look, Extent { start, end: start + if glimpse.is_long { 515.0 } else { 400.0 } })
  }

  tally.verdict() catch _ { none }
}

test "no number is given if another spot would give another by itself" (glimpses: List<Glimpse>) {
  number = number_in(glimpses) else return
  for spot in 0..3 {
    alone = number_in(glimpses.filter(glimpse => glimpse.spot == spot))
    expect alone is none or alone == number
  }
}

test "one other label is noticed among any number of repeats" {
  var looks = List.filled(20, look_at(carton, 45))
  looks[each(0..20)] = look_at(other_carton, 40)
  expect verdict_on(looks + [look_at(carton)], 500.0) fails :ambiguous
  expect verdict_on(List.filled(20, look_at(carton)), 500.0) == carton
}

test "a label with one doubtful digit counts as another only if its other digits differ" {
  (digits, is_other) = each((misprint, false), (other_carton, true))
  var worn = look_at(digits, 30)
  worn.symbols[8][Int(ean13.SymbolSet.right)][3] = 31
  looks = [look_at(carton), worn]
  if is_other {
    expect verdict_on(looks, 500.0) fails :ambiguous
  } else {
    expect verdict_on(looks, 500.0) == carton
  }
}

test "a worn label isn't forgotten, however many good ones come after it" {
  var worn = look_at(other_carton, 30)
  worn.symbols[8][Int(ean13.SymbolSet.right)][3] = 31
  var looks = List.filled(20, look_at(carton))
  looks[each(0..20)] = worn
  expect verdict_on(looks, 500.0) fails :ambiguous
}

test "a label isn't forgotten because a poor look elsewhere gave the same number" {
  var tally = Tally()
  for spot in 0..9 {
    look = if spot < 2 { look_at(other_carton, 40) } else { look_at(carton) }
    tally.add(look, Extent { start: 500.0 * F64(spot), end: 500.0 * F64(spot) + 400.0 })
  }

  // The first label turns out to be the carton's, but the second is still another.
  tally.add(look_at(carton), Extent { start: 0.0, end: 400.0 })
  expect tally.verdict() fails :ambiguous
}

test "a repeat with one doubtful digit isn't another number, however many come after it" {
  var worn = look_at(misprint, 30)
  worn.symbols[8][Int(ean13.SymbolSet.right)][3] = 31
  var looks = List.filled(20, look_at(carton))
  looks[each(0..20)] = worn
  expect verdict_on(looks, 500.0) == carton
}

fn rival_only(look: Misfits) -> Misfits { Misfits { ..look, can_give_number: false } }

test "a number needs a look that can give one, though that needn't be the best look" {
  best = rival_only(look_at(carton))
  expect verdict_on([best]) fails :unreadable
  expect verdict_on([best, look_at(carton, 70)]) fails :unreadable
  expect verdict_on([best, look_at(other_carton, 40)]) fails :unreadable
  expect verdict_on([best, look_at(carton, 40), look_at(carton, 70)]) == carton
}

test "a look that can't give a number still counts as a rival, and as a second label" {
  expect verdict_on([look_at(carton), rival_only(look_at(misprint, 5))]) fails :ambiguous
  second = rival_only(look_at(other_carton, 40))
  expect verdict_on([look_at(carton), second], 500.0) fails :ambiguous
}

// Every symbol fits these slots equally badly.
fn blotted(take look: Misfits, slots: [Int]) -> Misfits {
  for slot in slots { look.symbols[slot] = [[220; 10]; 3] }
  look
}

test "a label counts with nine clear symbols, but not with eight" {
  look = look_at(carton, each(0, 60))
  expect tally_of([blotted(look, [1, 3, 8])]).salvage() is :one_label(seen) and seen.doubts() == 3
  expect tally_of([blotted(look, [1, 3, 8, 9])]).salvage() is :nothing
}

test "a label counts only if the best look that can give a number has a steady stroke" {
  best = blotted(look_at(carton), [3])
  next = Misfits { ..best, common: 10 }
  expect tally_of([]).salvage() is :nothing
  expect tally_of([rival_only(best)]).salvage() is :nothing
  expect tally_of([rival_only(best), next]).salvage() is :one_label(_)
  expect tally_of([best, Misfits { ..next, is_steady: false }]).salvage() is :one_label(_)

  jerky = Misfits { ..best, is_steady: false }
  expect tally_of([jerky]).salvage() is :nothing
  expect tally_of(each([jerky, next], [next, jerky])).salvage() is :nothing
}

test "a label counts only if it's believable apart from its damage" {
  worn = blotted(look_at(carton, 70), [3])
  expect tally_of([Misfits { ..worn, common: 110 }]).salvage() is :one_label(_)
  expect tally_of([Misfits { ..worn, common: 111 }]).salvage() is :nothing
}

test "a refused label with no doubtful symbol only counts if it's a misprint" {
  expect tally_of([look_at(misprint)]).salvage() is :one_label(seen) and seen.doubts() == 0

  // A rival with another first digit is closer than its symbols' leads suggest.
  looks = [look_at(each(carton, misprint)), look_at(other_carton, 10)]
  expect verdict_on(looks) fails :ambiguous
  expect tally_of(looks).salvage() is :nothing
}

test "two labels are told apart, even if neither would read" {
  first = blotted(look_at(carton), each([], [3], [1, 3, 8])[..])
  second = blotted(look_at(next_carton), each([], [8], [2, 4, 6])[..])
  expect tally_of([first, second], 500.0).salvage() is :two_labels
}

test "a label that's crossed twice isn't two labels, wherever it's damaged" {
  looks = [blotted(look_at(carton), [each(0..12)]), blotted(look_at(carton), [each(0..12)])]
  expect tally_of(looks, 500.0).salvage() is not :two_labels
}

test "a second label that spoils a clear number is two labels, though none of its symbols is clear" {
  var worn = look_at(misprint, 30)
  worn.symbols[8][Int(ean13.SymbolSet.right)][3] = 80
  expect tally_of([look_at(carton), worn], 500.0).salvage() is :two_labels
}

test "a jerky label that only just reads alone is a second label, even if it then fits worse" {
  // Its symbols fit well and each leads by 150. The jerk is in the common misfit.
  var jerky = look_at(other_carton, 10)
  for slot in 0..12 {
    jerky.symbols[slot][if slot < 6 { 2 } else { 0 }][0] = 160
  }

  expect verdict_on([Misfits { ..jerky, common: 780 }]) == other_carton
  expect verdict_on([Misfits { ..jerky, common: 880 }, look_at(carton)], 500.0) fails :ambiguous
  expect verdict_on([Misfits { ..jerky, common: 881 }, look_at(carton)], 500.0) == carton
}

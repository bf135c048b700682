import ./ean13 { Digits, SymbolSet, symbol_in }
import ./helpers { carton, digits_of, look_at }
import ./ranking { rank }

fn impression_of(looks: [Misfits]) -> Impression {
  var scores = SymbolScores()
  for look in looks { scores.add(look) }
  scores.impression(Fit { misfit: rank(looks[0]).misfit, common: looks[0].common })
}

// The carton's label, except that just these digits fit its ninth slot.
fn torn_between(digits: [u8]) -> Impression {
  var look = look_at(carton)
  look.symbols[8][Int(SymbolSet.right)][3] = 500
  for digit in digits { look.symbols[8][Int(SymbolSet.right)][digit] = 0 }
  impression_of([look])
}

test "every symbol of a clean label is clear" (digits: Digits) {
  seen = impression_of([look_at(digits)])
  for slot in 0..12 { expect seen.clear_symbol(slot) == symbol_in(digits, slot) }
}

test "a symbol needs a wider lead if the guards fit worse" {
  (wear, rival, doubts) = each((0, 119, 1), (0, 120, 0), (60, 194, 1), (60, 195, 0))
  var look = look_at(carton, i16(wear))
  look.symbols[8][Int(SymbolSet.right)][8] = i16(rival)
  expect impression_of([look]).doubts() == doubts
}

test "a symbol is in doubt if another look fits about as well with another" {
  misprint = digits_of("4006381338931")
  expect impression_of([look_at(carton), look_at(misprint, 9)]).clear_symbol(8) is none
  expect impression_of([look_at(carton), look_at(misprint, 9)]).doubts() == 1
  expect impression_of([look_at(carton), look_at(misprint, 10)]).doubts() == 0
}

test "the other symbols' sets don't settle a close call" {
  var look = look_at(carton)
  look.symbols[2][Int(SymbolSet.left_mirrored)][7] = 60
  expect impression_of([look]).clear_symbol(2) is none
  expect impression_of([look]).doubts() == 1
}

test "two impressions disagree if a slot has no symbol in common, even if it's clear in neither" {
  expect not torn_between([3, 7]).disagrees_with(torn_between([7]))
  expect not torn_between([3, 7]).disagrees_with(torn_between([3, 8]))
  expect torn_between([3]).disagrees_with(torn_between([7]))
  expect torn_between([3, 7]).disagrees_with(torn_between([5]))
  expect torn_between([3, 7]).disagrees_with(torn_between([5, 8]))
}

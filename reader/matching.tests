import ./drawing { blended, label, strip_of }
import ./helpers { carton, digits_of }
import ./ranking { Ranking }

fn ranked(brightness: Strip) -> Ranking {
  rank(match_strip(brightness)?.misfits else panic("it's a label"))
}

test "any digits come first by a wide lead, sharp or blurred" (digits: Digits, is_blurred: Bool) {
  best = ranked(strip_of(label(digits), if is_blurred { 0.2 } else { 0.0 }))
  expect best.digits == digits and best.misfit < 50 and best.rival - best.misfit > 150
}

test "glare that's as bright as the contrast doesn't change the reading" {
  var brightness = strip_of(label(carton), 0.1)
  for at, edit level in brightness { level += 1500.0 * (-squared(F64(at - 40) / 25.0)).exp() }
  best = ranked(brightness)
  expect best.digits == carton and best.rival - best.misfit > 150
}

test "a symbol that's halfway between two digits leaves almost no lead" {
  best = ranked(strip_of(blended(carton, digits_of("4006381338931"))))
  expect best.rival - best.misfit < 70
}

test "blank paper has no reading" { expect match_strip([2000.0; strip_size]) is none }

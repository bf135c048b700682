import ./drawing { label, strip_of, usual_margin }
import ./helpers { carton }

// A sharp label with these modules inked. They count from 0 at the first bar.
fn strip_with_ink(modules: [Int]) -> Strip {
  var shades = label(carton)
  for module in modules { shades[usual_margin + module] = 1.0 }
  strip_of(shades)
}

test "a margin may have one dark module, but not two" {
  (inner, outer) = each((-2, -3), (96, 97))
  expect take_look(strip_with_ink([inner]), StrokeFlaws {})?.can_give_number == true
  expect take_look(strip_with_ink([inner, outer]), StrokeFlaws {})?.can_give_number == false
}

test "a look may have a jerk or a spoiled guard, but can't give a number with both" {
  (jerk, is_spoiled) = each((0.31, false), (0.3, true), (0.31, true))
  strip = if is_spoiled { strip_with_ink([47]) } else { strip_with_ink([]) }
  expect take_look(strip, StrokeFlaws { jerk })?.can_give_number == (jerk <= 0.3 or not is_spoiled)
}

test "a second choice or a stretched guard can't give a number, and changes no score" {
  flaws = each(StrokeFlaws { is_second_choice: true }, StrokeFlaws { has_stretched_guard: true })
  flawless = take_look(strip_with_ink([]), StrokeFlaws {}) else panic("it's a label")
  expect take_look(strip_with_ink([]), flaws) == Misfits { ..flawless, can_give_number: false }
}

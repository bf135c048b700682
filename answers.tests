// Runs attempts for the tests, and gives their answers as words, such as "ambiguous A".

import ./reader/ean13 { Digits }
import ./reader/helpers { bytes_of, carton, digits_of, next_carton }
import ./sweepcode { Attempt }

pub const a: Digits = carton
pub const b: Digits = next_carton
pub const misprint: Digits = digits_of("4006381333932")

// One of those three, for generated tests.
pub type Carton = first | second | misprinted

pub fn Carton.digits(self) -> Digits {
  match self {
    :first => a
    :second => b
    :misprinted => misprint
  }
}

pub fn name_of(digits: Digits) -> Text {
  if digits == a { "A" } else if digits == b { "B" } else { "{digits.map(digit => Int(digit))}" }
}

pub fn answer_to(edit attempt: Attempt, samples: [u16]) -> Text {
  name_of(attempt.read(samples).digits) catch refusal { refusal.name }
}

pub fn answers_to(take attempt: Attempt, sweeps: [List<u16>]) -> List<Text> {
  var given = List<Text>()
  for samples in sweeps { given.push(answer_to(edit attempt, samples)) }
  given
}

pub fn ordinary(sweeps: [List<u16>]) -> Text { answers_to(Attempt.ordinary(), sweeps).join(" ") }

pub fn confirmed(sweeps: [List<u16>]) -> Text { answers_to(Attempt.confirmed(), sweeps).join(" ") }

pub fn expecting(digits: Digits, sweeps: [List<u16>]) -> Text {
  answers_to(Attempt.ordinary_expecting(bytes_of(digits)), sweeps).join(" ")
}

pub fn confirmed_expecting(digits: Digits, sweeps: [List<u16>]) -> Text {
  answers_to(Attempt.confirmed_expecting(bytes_of(digits)), sweeps).join(" ")
}

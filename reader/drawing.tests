// Draws labels, and sweeps across them, for the tests. A drawing has a shade for each module, which
// is 0 for paper and 1 for solid ink. A pace is in samples per module.

import ./ean13 { Digits }
import ./helpers { with_check_digit }
import ./matching { Strip }

// ---- Drawings ----

// In modules, at each end.
pub const usual_margin = 11

// A row of modules, where 1 is a bar.
pub fn drawn(row: Str, margin: Size = usual_margin) -> List<F64> {
  between_margins(row.bytes.map(module => module == '1'), margin)
}

pub fn label(digits: Digits, margin: Size = usual_margin) -> List<F64> {
  between_margins(ean13.label_bars(digits), margin)
}

fn between_margins(bars: [Bool], margin: Size) -> List<F64> {
  blank(margin) + bars.map(is_bar => if is_bar { 1.0 } else { 0.0 }) + blank(margin)
}

pub fn blank(modules: Size) -> List<F64> { List.filled(modules, 0.0) }

// A label that's worn this share of the way to another.
pub fn blended(digits: Digits, other: Digits, share: F64 = 0.5) -> List<F64> {
  var shades = label(digits)
  for module, shade in label(other) { shades[module] += share * (shade - shades[module]) }
  shades
}

// Where a digit's symbol starts in a label, counting the 13 digits from 1.
pub fn start_of(digit: Int) -> Int { usual_margin + ean13.first_module(digit - 2) }

// ---- Sweeps ----

// Sweeps steadily, with no blur or noise.
pub fn sharp(shades: [F64], paper: u16 = 1000, ink: u16 = 200, pace: Size = 4) -> List<u16> {
  shades.flat_map(shade => List.filled(pace, brightness(shade, paper, ink)))
}

fn brightness(shade: F64, paper: u16, ink: u16) -> u16 {
  level = F64(paper) + shade * (F64(ink) - F64(paper))
  u16(level.round().to_int(min(paper, ink), max(paper, ink)) else panic("a shade is 0 to 1"))
}

// Sweeps with a spot that's one module wide, with paper at 3000 and ink at 600.
pub fn swept(shades: [F64], first_pace: F64 = 4.0, last_pace: F64 = 4.0) -> List<u16> {
  var samples = List<u16>(), place = 0.0
  while place.floor().to_int(0, shades.size - 2) is some(module) {
    shade = shades[module] + (shades[module + 1] - shades[module]) * (place - F64(module))
    samples.push(u16((3000.0 - 2400.0 * shade).to_int(0, 3000) else panic("a shade is 0 to 1")))
    place += 1.0 / (first_pace + (last_pace - first_pace) * place / F64(shades.size))
  }

  samples
}

// A sharp sweep of a flawless label.
pub fn clean(
  digits: Digits,
  paper: u16 = 1000,
  ink: u16 = 200,
  margin: Size = usual_margin,
  pace: Size = 4,
) -> List<u16> {
  sharp(label(digits, margin), paper, ink, pace)
}

// The same with blots on these digits. A blot grays the middle five modules of a digit's symbol.
pub fn blotted(digits: Digits, blots: [Int], pace: Size = 4) -> List<u16> {
  var shades = label(digits)
  for digit in blots { shades[start_of(digit) + 1..start_of(digit) + 6].fill(0.5) }
  sharp(shades, pace: pace)
}

// A clean sweep whose pace changes all at once, at the end of this many of the label's modules.
pub fn with_jump(
  digits: Digits,
  first_pace: Size,
  modules: Size,
  last_pace: Size,
  margin: Size = usual_margin,
) -> List<u16> {
  shades = label(digits, margin)
  jump = margin + modules
  sharp(shades[..jump], pace: first_pace) + sharp(shades[jump..], pace: last_pace)
}

// A steady sweep of a flawless label. The blur is a Gaussian's standard deviation in modules.
pub fn blurred(digits: Digits, blur: F64, pace: Size = 4) -> List<u16> {
  shades = label(digits)
  List.filled_by(shades.size * pace, at => {
    place = (F64(at) + 0.5) / F64(pace)
    var seen = 0.0
    for module, shade in shades {
      past = place - F64(module)
      if shade > 0.0 and past.abs() < 8.0 * blur + 1.0 {
        seen += share_below(past / blur) - share_below((past - 1.0) / blur)
      }
    }

    brightness(seen, 1000, 200)
  })
}

fn share_below(deviations: F64) -> F64 { (1.0 + (deviations / 2.0.sqrt()).erf()) / 2.0 }

// What would be measured of a label, with paper at 2000 and ink at 500. The blur is the share of a
// module's shade that comes from each neighbor.
pub fn strip_of(shades: [F64], blur: F64 = 0.0) -> Strip {
  var strip: Strip = [2000.0; 103]
  for at, edit level in strip {
    module = usual_margin - 4 + at
    bend = shades[module - 1] + shades[module + 1] - 2.0 * shades[module]
    level -= 1500.0 * (shades[module] + blur * bend)
  }

  strip
}

// ---- Inputs for generated tests ----

// Any light at all in which the ink is darker than the paper.
pub data Light { paper: u16, ink: u16 } where ink < paper

pub type Margin = Int where 3 <= it <= 12
pub type Pace = Int where 1 <= it <= 6
pub type Module = Int where 0 <= it < 95

// Each stretch is a brightness, and the number of samples that it lasts.
pub type Surroundings = List<(u16, u8)> where it.size <= 6

pub fn samples_of(surroundings: Surroundings) -> List<u16> {
  surroundings.flat_map(((level, size)) => List.filled(size, level))
}

pub data Printing { digits: Digits, light: Light, margin: Margin, pace: Pace }

pub fn Printing.number(self) -> Digits { with_check_digit(@digits) }

pub fn Printing.samples(self) -> List<u16> {
  clean(@number(), @light.paper, @light.ink, @margin, @pace)
}

// Tests `read` on one label. two_labels.tests has the sweeps that cross more.

import random
import ./reader/drawing {
  Light, Margin, Module, Pace, Printing, Surroundings, blank, blended, blurred, clean, drawn, label,
  samples_of, sharp, swept, usual_margin,
}
import ./reader/ean13 { Digits }
import ./reader/helpers { carton, digits_of, other_carton, with_check_digit }

// They're as wide as a label.
const even_stripes: List<F64> = drawn("10".repeat(47) + "1")

const lamp: List<u16> = List.filled(40, u16(4095))

fn outcome(samples: [u16]) -> Text {
  "{read(samples).digits.map(digit => Int(digit))}" catch refusal { "{refusal}" }
}

// Either way round, the sweep gives this number or is refused.
fn is_never_misread(samples: [u16], number: Digits) -> Bool {
  [copy samples, samples.reversed()].all(way => (read(way).digits catch _ { number }) == number)
}

type Paper = u16 where 100 <= it <= 10_000
type Brightness = u16 where it <= 3000
type LampSize = Int where 1 <= it <= 5000
type Percent = Int where 0 <= it <= 100
type Hundredths = Int where 1 <= it <= 5

// A patch of glare that peaks over one module, at up to the paper's own brightness.
data Glare { middle: Module, strength: Percent }

fn glaring(digits: Digits, margin: Size, glare: Glare) -> List<u16> {
  var samples = clean(digits, margin: margin)
  for at, edit sample in samples {
    distance = F64(at / 4 - margin - glare.middle) / 16.0
    light = 10.0 * F64(glare.strength) * (-0.5 * distance * distance).exp()
    sample += u16(light.to_int_clamped(0, 1000))
  }

  samples
}

// The last digits of a number, where true is an 8 and false is a 7. They have the thinnest bars.
type Ending = List<Bool> where 1 <= it.size <= 12

// Keeps the check digit right by changing the first digit.
fn ending_with(digits: Digits, ending: Ending) -> Digits {
  var number = digits
  for at, is_eight in ending {
    number[13 - ending.size + at] = if is_eight { 8 } else { 7 }
  }

  while not ean13.passes_check_digit(number) { number[0] = (number[0] + 1) % 10 }
  number
}

// ---- Numbers and directions ----

test "any number reads, in either direction" (digits: Digits) {
  number = with_check_digit(digits)
  samples = swept(label(number), 6.0, 3.0)
  expect read(samples).digits == number
  expect read(samples.reversed()).digits == number
}

test "a UPC-A label reads as 13 digits that start with 0" {
  // This is 036000291452, drawn by hand from UPC-A's own table.
  left = "0001101" + "0111101" + "0101111" + "0001101" + "0001101" + "0001101"
  right = "1101100" + "1110100" + "1100110" + "1011100" + "1001110" + "1101100"
  samples = swept(drawn("101{left}01010{right}101", margin: 9))
  expect read(samples).digits == digits_of("0036000291452")
}

test "a label with a wrong check digit is refused" {
  expect read(swept(label(digits_of("4006381333932")))) fails :bad_check_digit
}

test "a damaged label ends the same way in both directions" (stains: List<(u8, u8)>) {
  var ink = label(carton)
  for (place, shade) in stains { ink[Int(place) % ink.size] = F64(shade) / 255.0 }
  samples = swept(ink, 5.0, 2.5)
  expect outcome(samples) == outcome(samples.reversed())
}

// ---- Speed ----

test "a label reads at slow, fast and changing speeds" {
  (first_pace, last_pace) = each((2.0, 2.0), (60.0, 60.0), (15.0, 3.0), (3.0, 15.0))
  expect read(swept(label(carton), first_pace, last_pace)).digits == carton
}

test "a label reads if the hand suddenly doubles its speed" {
  slow = swept(label(carton), 8.0, 8.0)
  lurch_at = 8 * (usual_margin + each(12..84))
  fast = List.filled_by((slow.size - lurch_at) / 2, at => slow[lurch_at + 2 * at])
  expect read(slow[..lurch_at] + fast).digits == carton
}

test "a label reads though the wand rested for most of the sweep" {
  expect read(List.filled(20_000, u16(3000)) + swept(label(carton))).digits == carton
}

test "a label reads if the stroke starts from rest in its margin" {
  // The hand starts five modules from the bars, and gathers speed smoothly all the way.
  number = digits_of(each("8982625766399", "4876347120710"))
  steady = swept(label(number, margin: 10)[5..], 40.0, 40.0)
  count = 1320
  samples = List.filled_by(count, at => steady[steady.size * at.pow(3) / count.pow(3)])
  expect read(samples).digits == number
}

test "a label reads with the least contrast at either end of the scale, and when it's very slow" {
  samples = each(clean(carton, 65535, 65534), clean(carton, 1, 0), clean(carton, pace: 600))
  expect read(each(samples, samples.reversed())).digits == carton
}

// ---- Strokes that falter ----

test "a stroke that nearly stops in the bars is refused" {
  // It takes 20 times as long over one module.
  samples = swept(label(carton))
  at = 4 * (usual_margin + each(10..85))
  crawl = samples[at..at + 4].flat_map(level => List.filled(20, level))
  expect read(samples[..at] + crawl + samples[at + 4..]) fails _
}

test "a stroke that turns back in the bars, and then goes on, is refused" {
  samples = swept(label(carton))
  turn = 4 * (usual_margin + each(15..85))
  resume = turn - 4 * each(2, 5, 10)
  expect read(samples[..turn] + samples[resume..turn].reversed() + samples[resume..]) fails _
}

test "a stroke that turns back in the bars, and leaves as it came, is refused" {
  // After half of the label, that's as many bars as a whole one, with a guard at each end.
  turn = 4 * usual_margin + 2 * each(20..170)
  outward = copy swept(label(each(carton, other_carton)))[..turn]
  expect read(outward + outward.reversed()) fails _
}

test "a turn back can give exactly the samples of another label with print beyond it" {
  // So no reader can refuse every such stroke, and also ignore what's beyond a margin.
  samples = clean(digits_of("5919484604176"), margin: 4, pace: 2)
  turn = 2 * (4 + 55)
  turned = samples[..turn] + samples[turn - 7..turn].reversed() + samples[turn - 7..]
  other = digits_of("5919484660417")
  expect ean13.passes_check_digit(other)
  expect turned[..samples.size] == clean(other, margin: 4, pace: 2)
}

// ---- Damage ----

test "a scratch or a speck in any module doesn't stop a read" {
  var samples = swept(label(carton))
  at = 4 * (usual_margin + each(0..95))
  samples[at] = 3600 - samples[at]
  expect read(samples).digits == carton
}

test "a symbol that's halfway to another digit is refused, though only one passes the check" {
  var misprint = carton
  at = each(1..13)
  misprint[at] = (carton[at] + u8(each(1..10))) % 10
  expect read(swept(blended(carton, misprint))) fails :ambiguous
}

test "two scuffs that lean toward another valid number are refused" {
  // These differ in just two modules. A simulated sweep once read the first as the second.
  scuffed = blended(digits_of("3514527337831"), digits_of("9574327337831"), 0.65)
  expect read(swept(scuffed)) fails :ambiguous
}

test "one module of the wrong color never gives another number" {
  // Simulated sweeps once misread each of these, by taking a moved landmark for a jerk of the hand.
  number = digits_of(each("3496007774179", "5792772874129", "0674323519206", "1084712942321"))
  var ink = label(number)
  module = usual_margin + each(0..95)
  ink[module] = 1.0 - ink[module]
  barcode = read(swept(ink)) catch _ { return }
  expect barcode.digits == number
}

test "one pen line or tear doesn't give a number that isn't in the bars" {
  // The modules count from 1 at the first bar.
  (text, first, last, shade) = each(
    ("7889508297180", 4, 4, 1.0),
    ("2512342836622", 31, 32, 0.0),
    ("5369693736906", 37, 40, 1.0),
  )

  var marked = label(digits_of(text))
  marked[usual_margin + first - 1..usual_margin + last].fill(shade)
  expect is_never_misread(sharp(marked, pace: each(3, 4, 10)), digits_of(text))
}

// ---- Blur ----

test "a blurred label that ends in 7s and 8s gives its own number or a refusal" {
  number = digits_of(each("4006381098878", "3358163528778", "7176100796778", "3759786426777"))
  expect is_never_misread(blurred(number, F64(each(40..91)) / 100.0), number)
}

test "mild blur leaves 7s and 8s readable, and 1s and 2s too" {
  number = digits_of(
    each("4006381098878", "3358163528778", "7176100796778", "3759786426777", "4006381098212")
  )

  samples = blurred(number, 0.4)
  expect read(each(samples, samples.reversed())).digits == number
}

test "a flawless label that's swept steadily is never misread, however blurred it is" (
  digits: Digits,
  ending: Ending?,
  pace: Pace,
  least_blur: Hundredths,
) {
  set_time_limit(120s)
  number = if ending is some(last) { ending_with(digits, last) } else { with_check_digit(digits) }
  for blur in least_blur..120 by 5 {
    expect (read(blurred(number, F64(blur) / 100.0, pace)).digits catch _ { number }) == number
  }
}

// ---- Margins, and what lies beyond them ----

test "a label needs its margins, whether the sweep ends there or meets dark print" {
  beyond = List.filled(each(0, 40), u16(200))
  expect read(beyond + clean(carton, margin: 3) + beyond).digits == carton
  expect read(beyond + clean(carton, margin: 2) + beyond) fails _
}

test "a label reads after any amount of other print" {
  stripes = List.filled_by(2 * each(0..70), module => F64(module % 2))
  expect read(swept(stripes + label(carton) + stripes, 3.0, 3.0)).digits == carton
}

test "a label reads with a lamp before it, after it or at both ends" {
  plain = clean(carton, margin: each(11, 4))
  samples = each(lamp + plain, plain + lamp, lamp + plain + lamp)
  expect read(each(samples, samples.reversed())).digits == carton
}

test "a label reads after something that's twice as bright as its paper" {
  samples = List.filled(40, u16(3000)) + clean(carton, 1500, 300)
  expect read(each(samples, samples.reversed())).digits == carton
}

test "a label reads with one very bright sample in its margin" {
  var samples = clean(carton, 600, 100)
  samples[2] = 65535
  expect read(each(samples, samples.reversed())).digits == carton
}

test "a label reads with a dark line and then a lamp, just beyond a narrow margin" {
  (paper, light) = each((1, 2), (1000, 2000), (1000, 65535))
  samples = clean([0; 13], u16(paper), 0, margin: 3, pace: 1) + [0, u16(light)]
  expect read(samples).digits == [0; 13]
}

test "a label reads whatever lies beyond its margins" (
  digits: Digits,
  light: Light,
  margin: Margin,
  pace: Pace,
  before: Surroundings,
  after: Surroundings,
) {
  number = with_check_digit(digits)
  plain = clean(number, light.paper, light.ink, margin, pace)
  expect read(plain).digits == number
  expect read(samples_of(before) + plain + samples_of(after)).digits == number
}

test "a label under glare reads with something brighter beyond its margin" {
  // The glare makes the paper further along as bright as that is.
  samples = glaring(carton, 10, Glare { middle: 35, strength: 100 })
  expect read(samples).digits == carton

  tape = List.filled(40, u16(2000))
  expect read(tape + samples).digits == carton
  expect read(clean(other_carton, 2000, 400) + samples) fails :ambiguous
}

test "a label under glare reads whatever the light beyond its margins" (
  digits: Digits,
  glare: Glare,
  margin: Margin,
  before: Brightness,
  after: Brightness,
) {
  number = with_check_digit(digits)
  samples = glaring(number, margin, glare)
  expect read(samples).digits == number
  expect read(List.filled(40, before) + samples + List.filled(40, after)).digits == number
}

// ---- Light bars ----

test "light bars on a dark ground aren't read" (printing: Printing, beyond: Surroundings) {
  Light { paper, ink } = printing.light
  inverted =
    clean(printing.number(), paper: ink, ink: paper, margin: printing.margin, pace: printing.pace)
  expect read(inverted) fails _
  expect read(samples_of(beyond) + inverted + samples_of(beyond)) fails _
}

test "light bars on a narrow dark patch don't pass for another label" {
  // One module along, these are the symbols of 0555555555555. Only the margins give it away.
  ground = u16(each(200, 750))
  inverted = clean([0; 13], ground, 1000, margin: each(1..8), pace: each(1..5))
  beyond = List.filled(each(0, 1), u16(0)) + List.filled(each(4, 40), u16(1000))
  expect read(beyond + inverted + beyond) fails _
}

test "light bars don't pass for another label by taking their dark ground for a guard" {
  before = samples_of([(0, 2), (1000, 27)])
  after = samples_of([(0, 7), (1000, 31)])
  expect read(before + clean([0; 13], 172, 1000, margin: 4, pace: 1) + after) fails _
}

test "light bars with no ground at one end can give exactly the samples of another label" {
  inverted = [u16(200)] + clean([0; 13], 200, 1000, margin: 0, pace: 1)
  expect inverted == clean(digits_of("0555555555555"), margin: 0, pace: 1).reversed() + [u16(1000)]
}

// ---- The reason for a refusal ----

test "a sweep that starts late or stops early is incomplete" {
  ink = label(carton)
  cut = usual_margin + each(15..90)
  expect read(swept(ink[..cut])) fails :incomplete_sweep
  expect read(swept(ink[ink.size - cut..])) fails :incomplete_sweep
  expect read([]) fails :incomplete_sweep
}

test "a sweep that drifts off the label is incomplete" {
  cut = usual_margin + each(20..85)
  expect read(swept(label(carton)[..cut] + blank(40))) fails :incomplete_sweep
}

test "blank paper is incomplete below 95 samples, and weak contrast from there on" {
  expect read(List.filled(each(0, 1, 94), u16(1000))) fails :incomplete_sweep
  expect read(List.filled(95, u16(1000))) fails :weak_contrast
}

test "a faint label reads if it's clean, and is weak contrast if it's lost in noise" {
  faint = swept(label(carton).map(ink => 0.03 * ink))
  expect read(faint).digits == carton

  var rng = random.new(1)
  expect read(
    List.filled_by(faint.size, at => faint[at] + u16(rng.below(200)))
  ) fails :weak_contrast
  expect read(List.filled(500, u16(each(0, 3000, 65535)))) fails :weak_contrast
}

test "bars that aren't EAN-13 are unreadable" { expect read(swept(even_stripes)) fails :unreadable }

test "garbage is refused" (runs: List<(u16, u8)>) {
  expect read(runs.flat_map(((level, size)) => List.filled(size % 16, level))) fails _
}

test "a misprint between two lamps is refused for its check digit" {
  samples = lamp + clean(digits_of("4006381333932")) + lamp
  expect read(each(samples, samples.reversed())) fails :bad_check_digit
}

test "a lamp doesn't change the reason for half a label, or for blank paper" {
  half = lamp + clean(carton)[..234]
  expect read(each(half, half.reversed())) fails :incomplete_sweep
  expect read(lamp + List.filled(468, u16(1000)) + lamp) fails :weak_contrast
}

test "a lamp of any brightness and size doesn't change why a sweep is refused" (
  paper: Paper,
  brightness: u16,
  size: LampSize,
) {
  before = List.filled(size, max(brightness, paper))
  expect read(before + clean(carton, paper, paper / 5)[..234]) fails :incomplete_sweep
  expect read(before + clean(carton, paper, paper - paper / 20)[..234]) fails :weak_contrast
  expect read(before + sharp(even_stripes, paper, paper / 5)) fails :unreadable
}

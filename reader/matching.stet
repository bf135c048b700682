// Measures how well each symbol matches the brightness of each slot.
//
// It compares shades and not the widths between edges. So a bar that's too blurred to have edges
// still counts, and a gray smudge counts partly for each of the readings that it lies between.

part direction/matching

import ./ean13 { Digit, Digits, SymbolSet, label_modules, symbol_count, symbol_modules }
import ./levels { Levels }
import ./ranking { Misfits, SymbolMisfit, rank, worst_symbol_misfit }
import ./stroke { Stroke }
import ./sweep { Sweep }

// A strip has a number for each module of a label, and for this many of each margin.
const margin = 4
const strip_size = label_modules + 2 * margin

pub type Strip = [F64; strip_size]
type Bars = [Bool; strip_size]

// The brightness of each module. It leaves out their sides, which an error in the speed would
// affect most, and whatever is beyond the margins.
pub fn measure(sweep: Sweep, stroke: Stroke) -> Strip {
  var brightness = [0.0; strip_size]
  for at in 0..strip_size {
    place = F64(at - margin)
    brightness[at] = sweep.mean_between(stroke.time_at(place + 0.15), stroke.time_at(place + 0.85))
  }

  for _ in 0..2 {
    hide_surroundings(edit brightness)
    brightness[..].reverse()
  }

  brightness
}

// A label needs only about three blank modules, so a strip's first two may see beyond them. One
// that's neither ink nor paper would throw off the levels of the modules near it.
fn hide_surroundings(edit brightness: Strip) {
  var levels = Levels {}
  for level in brightness[2..margin + 8] { levels.add(level) }
  for at in 0..2 {
    if levels.is_too_bright(brightness[at]) or levels.is_too_dark(brightness[at]) {
      brightness[at] = brightness[2]
    }
  }
}

// What the bars alone say of a strip, whatever stroke it came from. `margin_ink` is how many
// modules' worth of ink the darker margin has, in the three beside its guard.
pub data Match { misfits: Misfits, margin_ink: F64 }

pub fn Match.guard_misfit(self) -> SymbolMisfit { @misfits.common }

// Matches the symbols to a strip, from left to right. A rough reading shows which modules are bars,
// and that gives better measures of the lighting and the blur for the next one.
//
// Returns none if the strip is too unlike a label to measure.
pub fn match_strip(brightness: Strip) -> Match? {
  var shading = try rough_shading(brightness), bleed = typical_bleed
  var misfits = compare(shading.shades, bleed)
  for _ in 0..2 {
    bars = strip_bars(rank(misfits).digits)
    shading = try fitted_shading(brightness, bleed.expected_shades(bars), [1.0; strip_size])
    bleed = fitted_bleed(shading.shades, bars)
    expected = bleed.expected_shades(bars)
    shading = try fitted_shading(brightness, expected, trust_in(shading.shades, expected))
    misfits = compare(shading.shades, bleed)
  }

  doubt_faded_symbols(edit misfits, shading.contrasts, bleed)
  Match { misfits, margin_ink: margin_ink(shading.shades) }
}

// A 7 has the same edges as a 1 if its bars grow or shrink by a module, and so has an 8 as a 2.
const twins: [(Digit, Digit); 2] = [(1, 7), (2, 8)]

// Any label's contrast varies a little, so it's only faded below this share of the usual. Doubting
// every dip would refuse about a quarter more blurred sweeps.
const least_unfaded_contrast = 0.95

// With no more blur than this, thin bars keep their shape, so pale ones are just pale. Doubting
// those would refuse sharp labels under glare.
const most_harmless_blur = 0.1

// So contrast that's a fifth below the usual costs a lead of 225, if the blur is 0.2.
const doubt_per_fade_and_blur = 15_000.0

// Blur makes a run of thin bars look like wider ones in paler ink, and the fitted levels follow
// that. So where a blurred label has less contrast than it does elsewhere, a 1 or a 2 loses some
// or all of its lead over its twin. The twin never gets ahead by this.
fn doubt_faded_symbols(edit misfits: Misfits, contrasts: Strip, bleed: Bleed) {
  var by_slot = [0.0; symbol_count]
  for slot in 0..symbol_count {
    by_slot[slot] = contrasts[margin + ean13.first_module(slot) + 3]
  }

  usual = by_slot[..].sum() / F64(symbol_count)
  excess_blur = max(bleed.blur() - most_harmless_blur, 0.0)
  for slot, contrast in by_slot {
    fade = max(least_unfaded_contrast - contrast / usual, 0.0)
    doubt = capped(doubt_per_fade_and_blur * fade * excess_blur)
    for edit choices in misfits.symbols[slot] {
      for (wide, thin) in twins {
        choices[thin] = min(choices[thin], max(choices[thin] - doubt, choices[wide]))
      }
    }
  }
}

fn margin_ink(shades: Strip) -> F64 {
  before = shades[1..margin].sum()
  after = shades[margin + label_modules..strip_size - 1].sum()
  max(before, after)
}

fn strip_bars(digits: Digits) -> Bars {
  var bars = [false; strip_size]
  bars[margin..margin + label_modules].copy_from(ean13.label_bars(digits))
  bars
}

// How far blur and spreading ink move a module's shade toward each neighbor of the other color.
// A shade is 0 for paper and 1 for solid ink.
data Bleed { into_bar: F64, into_space: F64 }

const typical_bleed = Bleed { into_bar: 0.15, into_space: 0.15 }

fn Bleed.blur(self) -> F64 { (@into_bar + @into_space) / 2.0 }

fn Bleed.expected_shade(self, bars: [Bool], at: Int) -> F64 {
  require 0 <= at < bars.size

  unlike = unlike_neighbors(bars, at)
  if bars[at] { 1.0 - @into_bar * unlike } else { @into_space * unlike }
}

fn Bleed.expected_shades(self, bars: Bars) -> Strip {
  var expected = [0.0; strip_size]
  for at in 0..strip_size { expected[at] = @expected_shade(bars, at) }
  expected
}

fn Bleed.symbol_shades(self, set: SymbolSet, digit: Digit) -> [F64; symbol_modules] {
  bars = ean13.symbol_bars(set, digit)
  var expected = [0.0; symbol_modules]
  for module in 0..symbol_modules { expected[module] = @expected_shade(bars, 1 + module) }
  expected
}

fn unlike_neighbors(bars: [Bool], at: Int) -> F64 {
  require 0 <= at < bars.size

  left = at > 0 and bars[at - 1] != bars[at]
  right = at + 1 < bars.size and bars[at + 1] != bars[at]
  if left and right { 2.0 } else if left or right { 1.0 } else { 0.0 }
}

// Each module's shade, and how much darker than the paper the ink is taken to be there.
data Shading { shades: Strip = [0.0; strip_size], contrasts: Strip = [0.0; strip_size] }

fn Shading.set(edit self, at: Int, brightness: F64, paper: F64, contrast: F64) {
  require 0 <= at < strip_size

  @shades[at] = (paper - brightness) / contrast
  @contrasts[at] = contrast
}

// Takes the brightest module nearby for paper, and the darkest for ink.
fn rough_shading(brightness: Strip) -> Shading? {
  var shading = Shading {}
  for at in 0..strip_size {
    var ink = F64.infinity(), paper = 0.0
    for near in max(at - 6, 0)..min(at + 7, strip_size) {
      ink = min(ink, brightness[near])
      paper = max(paper, brightness[near])
    }

    if paper <= ink { return none }
    shading.set(at, brightness[at], paper, paper - ink)
  }

  shading
}

// Finds the levels of paper and ink around each module, by a least-squares fit to a reading. A
// wider window would lag behind glare. A narrower one would bend to suit the reading, and so hide
// the doubt in it.
fn fitted_shading(brightness: Strip, expected: Strip, trust: Strip) -> Shading? {
  var shading = Shading {}
  for at in 0..strip_size {
    var line = LineFit {}
    for near in max(at - 7, 0)..min(at + 8, strip_size) {
      line.add(expected[near], brightness[near], trust[near])
    }

    (paper, slope) = line.intercept_and_slope()
    if not (slope < 0.0) { return none }
    shading.set(at, brightness[at], paper, -slope)
  }

  shading
}

// A module that's far from its expected shade gets little say in the levels. Otherwise a gray
// smudge would pull them toward whichever reading happened to be ahead.
fn trust_in(shades: Strip, expected: Strip) -> Strip {
  var trust = [0.0; strip_size]
  for at in 0..strip_size {
    trust[at] = 1.0 / (1.0 + squared((shades[at] - expected[at]) / 0.1))
  }

  trust
}

data LineFit { weight: F64 = 0.0, x: F64 = 0.0, y: F64 = 0.0, xx: F64 = 0.0, xy: F64 = 0.0 }

fn LineFit.add(edit self, x: F64, y: F64, weight: F64 = 1.0) {
  @weight += weight
  @x += weight * x
  @y += weight * y
  @xx += weight * x * x
  @xy += weight * x * y
}

fn LineFit.intercept_and_slope(self) -> (F64, F64) {
  slope = (@weight * @xy - @x * @y) / (@weight * @xx - @x * @x)
  ((@y - slope * @x) / @weight, slope)
}

// The bleed that best explains how the shades depend on their neighbors. Much past a third, a thin
// bar would be paler than the spaces beside it, which no blur can cause.
fn fitted_bleed(shades: Strip, bars: Bars) -> Bleed {
  var of_bars = LineFit {}, of_spaces = LineFit {}
  for at in 0..strip_size {
    edit line = if bars[at] { of_bars } else { of_spaces }
    line.add(unlike_neighbors(bars, at), shades[at])
  }

  (ink, paling) = of_bars.intercept_and_slope()
  (paper, darkening) = of_spaces.intercept_and_slope()
  Bleed {
    into_bar: max(0.0, min(-paling / (ink - paper), 0.35)),
    into_space: max(0.0, min(darkening / (ink - paper), 0.35)),
  }
}

fn compare(shades: Strip, bleed: Bleed) -> Misfits {
  var misfits = Misfits {
    common: misfit_for(guard_error(shades, bleed), bleed),
    symbols: [[[worst_symbol_misfit; 10]; 3]; symbol_count],
  }

  // A symbol should look the same in every slot, so its shades are only worked out once.
  for set in SymbolSet.all {
    for digit in 0..10 {
      expected = bleed.symbol_shades(set, u8(digit))
      for slot in 0..symbol_count {
        if (set == :right) != (slot >= 6) { continue }
        start = margin + ean13.first_module(slot)
        var error = 0.0
        for module, shade in expected { error += squared(shades[start + module] - shade) }
        misfits.symbols[slot][Int(set)][digit] = misfit_for(error, bleed)
      }
    }
  }

  misfits
}

const any_label: Bars = strip_bars([0; 13])

// The squared error of the guards and the margins, which are the same for all digits. It leaves
// out the strip's two ends, which something just beyond them may blur into.
fn guard_error(shades: Strip, bleed: Bleed) -> F64 {
  var error = 0.0
  for at in 1..strip_size - 1 {
    if not ean13.is_in_symbol(at - margin) {
      error += squared(shades[at] - bleed.expected_shade(any_label, at))
    }
  }

  error
}

// A scuff spoils one symbol and not the rest, so each symbol is judged by the ratio of its
// choices' errors. Hence the logarithm. Errors well below `slight` all count as about perfect.
fn misfit_for(squared_error: F64, bleed: Bleed) -> SymbolMisfit {
  blur = bleed.blur()
  one_wrong_module = squared(1.0 - 2.0 * blur) + 2.0 * squared(blur)
  slight = 0.15 * one_wrong_module
  capped(100.0 * (1.0 + squared_error / slight).ln())
}

// Garbage can give a misfit that's huge or isn't a number, and either is as bad as can be.
pub fn capped(misfit: F64) -> SymbolMisfit {
  i16(misfit.round().to_int(0, worst_symbol_misfit) else worst_symbol_misfit)
}

fn squared(x: F64) -> F64 { x * x }

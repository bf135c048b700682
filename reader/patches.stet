// Finds the patches of a sweep that look like bars, and how they're lit.
//
// The sweep's own extremes may belong to a lamp, a shadow or another label. A patch is known by its
// shape alone, so it's found however faint it is beside those.

part direction/patches

import ./levels { Levels }
import ./sweep { Sweep }

// A patch is this many smoothed samples. Patches overlap by half, so one lies within any label.
const patch_size = 64

// That's two symbols' worth. With fewer, a patch could be just a lamp or two.
const fewest_swings = 8

type Brightness = [F64; patch_size]

pub data Patch { levels: Levels, smoothing: Size } where smoothing >= 1

// What patches are compared by.
pub type PatchKey = contrast | paper

fn PatchKey.of(self, levels: Levels) -> F64 {
  match self {
    :contrast => levels.contrast()
    :paper => levels.white
  }
}

// The patch of bars for which `key` is least, if there are any.
pub fn least_patch(sweep: Sweep, key: PatchKey) -> Patch? {
  var least: Patch? = none, smoothing = 1
  while smoothing <= sweep.size() / patch_size {
    length = patch_size * smoothing
    for first in 0..=sweep.size() - length by length / 2 {
      levels = bar_levels(sweep, first, smoothing) else continue
      if least is some(kept) and key.of(kept.levels) <= key.of(levels) { continue }
      least = Patch { levels, smoothing }
    }

    smoothing *= 2
  }

  least
}

fn bar_levels(sweep: Sweep, first: Size, smoothing: Size) -> Levels? {
  require smoothing >= 1 and first <= sweep.size() - patch_size * smoothing

  var brightness: Brightness = [0.0; patch_size], levels = Levels {}
  for at in 0..patch_size {
    brightness[at] = sweep.smoothed(first + at * smoothing, smoothing)
    levels.add(brightness[at])
  }

  if is_noise(brightness, levels) or count_swings(brightness, levels) < fewest_swings {
    return none
  }

  levels
}

// How many times the brightness turns back by a quarter of the contrast.
fn count_swings(brightness: Brightness, levels: Levels) -> Int {
  var swings = 0, turn = brightness[0]
  for level in brightness {
    gain = if swings % 2 == 0 { level - turn } else { turn - level }
    if -gain > 0.25 * levels.contrast() {
      swings += 1
      turn = level
    } else if gain > 0.0 {
      turn = level
    }
  }

  swings
}

// Noise is as rough from one sample to the next as it is over two. So are bars that are only a
// sample or so wide, but they keep close to black and white.
fn is_noise(brightness: Brightness, levels: Levels) -> Bool {
  gray = (levels.black + levels.white) / 2.0
  from_gray = brightness[..].sum(level => (level - gray).abs()) / F64(patch_size)
  roughness(brightness, 2) <= 3.0 * roughness(brightness, 1) and from_gray < levels.contrast() / 3.0
}

// How far the samples are from the line between their neighbors `step` away. A slope adds nothing.
fn roughness(brightness: Brightness, step: Int) -> F64 {
  require 1 <= step <= 2

  var total = 0.0
  for at in 2..patch_size - 2 {
    bend = brightness[at - step] - 2.0 * brightness[at] + brightness[at + step]
    total += bend * bend
  }

  total
}

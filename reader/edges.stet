// Finds the times at which the wand crossed from a space to a bar, and back.
//
// There's no fixed level between black and white, since glare moves it and blur keeps thin bars
// from reaching it. An edge lies between each peak of brightness and the valley next to it.

part direction/edges

import ./levels { Levels }
import ./sweep { Sweep }

// What counts as a bar. The samples are averaged over `smoothing` of them at a time, and a rise
// or a fall that's no more than `noise` is ignored.
pub data Filter { smoothing: Size, noise: F64 } where smoothing >= 1

// A sweep can have any number of edges, so they're found in batches that fit on the stack. The
// batches overlap by enough to hold the most scuffed label that can be followed.
pub const batch_turns = 128

pub const turns_between_batches = 44

// With fewer turns than this left, even the most blurred label can't be followed.
const fewest_label_turns = 40

// Each neighboring pair of `times` encloses a stretch of light or of dark, starting with light.
// So the odd ones are the starts of bars. The first and last are just where the search started
// and ended.
pub data Edges {
  times: [F64; batch_turns + 1],
  count: Int,
  // The sample at which the next batch starts, if there is one.
  next_batch: Size?,
  // No label that starts in this batch has less contrast than this.
  least_contrast: F64 = 0.0,
} where 2 <= count <= batch_turns + 1

// A peak or a valley.
data Turn { at: Size, level: F64 }

// The even ones are peaks.
data Turns { items: [Turn; batch_turns], count: Int } where 1 <= count <= batch_turns

pub fn find_edges(sweep: Sweep, filter: Filter, from: Size) -> Edges {
  require from <= sweep.size() - filter.smoothing
  claim if result.next_batch is some(next) { from < next <= sweep.size() - filter.smoothing }

  turns = find_turns(sweep, filter, from)
  var times = [F64(from); batch_turns + 1]
  for turn in 1..turns.count {
    level = edge_level(turns, turn, levels_around(sweep, filter, turns, turn))
    times[turn] = crossing(sweep, filter, turns.items[turn - 1], turns.items[turn], level)
  }

  is_full = turns.count == batch_turns
  has_more = turns.count >= turns_between_batches + fewest_label_turns
  times[turns.count] = F64(if is_full { turns.items[batch_turns - 1].at } else { sweep.size() })
  Edges {
    times,
    count: turns.count + 1,
    next_batch: if has_more { turns.items[turns_between_batches].at } else { none },
    least_contrast: least_contrast(turns),
  }
}

fn least_contrast(turns: Turns) -> F64 {
  var least = F64.infinity()
  for start in 1..=min(turns_between_batches + 1, turns.count - fewest_label_turns) by 2 {
    least = min(least, turns.levels(start, start + fewest_label_turns).contrast())
  }

  least
}

// Smoothed samples overlap by half, so a pass costs the same however wide the smoothing is.
fn Filter.stride(self) -> Size { max(@smoothing / 2, 1) }

fn find_turns(sweep: Sweep, filter: Filter, from: Size) -> Turns {
  require from <= sweep.size() - filter.smoothing
  claim every turn in 0..result.count { result.items[turn].at <= sweep.size() - filter.smoothing }
  claim every turn in 1..result.count { result.items[turn].at > from }

  // The newest turn keeps moving until the brightness has come back from it by more than the noise.
  first = Turn { at: from, level: sweep.smoothed(from, filter.smoothing) }
  var items = [first; batch_turns], newest = 0
  for at in from + filter.stride()..=sweep.size() - filter.smoothing by filter.stride() {
    level = sweep.smoothed(at, filter.smoothing)
    rise = level - items[newest].level
    gain = if newest % 2 == 0 { rise } else { -rise }
    if gain > 0.0 {
      items[newest] = Turn { at, level }
    } else if -gain > filter.noise {
      if newest == batch_turns - 1 { break }
      newest += 1
      items[newest] = Turn { at, level }
    }
  }

  Turns { items, count: newest + 1 }
}

// The brightness at which to put the edge that comes before a turn. Under blur, halfway between
// its own peak and valley makes thin bars too wide, and halfway between the nearby white and black
// makes them too thin, so this is a blend.
fn edge_level(turns: Turns, turn: Int, around: Levels) -> F64 {
  require 1 <= turn < turns.count

  Levels { black, white } = around
  before = min(turns.items[turn - 1].level, white)
  after = min(turns.items[turn].level, white)
  halfway = (before + after) / 2.0

  // It has to stay on the slope, or a faint bar would have no width.
  leeway = 0.2 * (before - after).abs()
  halfway + max(-leeway, min(0.6 * ((black + white) / 2.0 - halfway), leeway))
}

// An edge's ink and paper are judged by this many turns on each side, which is a little over a
// symbol. With fewer, blur more often dims them all. With more, the levels lag behind glare.
const nearby_turns = 5

// The ink and the paper around the edge that comes before a turn. A margin runs into a lamp beyond
// it with no valley between, so a nearby peak may be the lamp's. Taking that for paper would move
// the label's outer edge out to the lamp. Each of these two checks finds lamps that the other
// misses.
fn levels_around(sweep: Sweep, filter: Filter, turns: Turns, turn: Int) -> Levels {
  require 1 <= turn < turns.count

  nearby = turns.levels(turn - nearby_turns, turn + nearby_turns)
  without_lamp_under_glare(sweep, filter, turns, turn, without_plain_lamp(turns, turn, nearby))
}

// That's two symbols' worth, so one side alone has nearly as many turns as both usually do.
const one_sided_turns = 8

// Blur dims the thin spaces, but a label has one that's nearly as bright as its paper within this
// many turns.
const turns_to_paper = 28

// A lamp is plain if it's brighter than a long run of bars on one side. Then the paper is judged by
// the nearest of those.
fn without_plain_lamp(turns: Turns, turn: Int, nearby: Levels) -> Levels {
  require 1 <= turn < turns.count

  var levels = nearby
  for side in [-1, 1] {
    near = turns.levels(turn, turn + side * one_sided_turns)
    far = turn + side * turns_to_paper
    if near.is_too_bright(levels.white)
        and 0 <= far <= turns.count
        and turns.levels(turn, far).is_too_bright(levels.white) {
      levels.white = near.white
    }
  }

  levels
}

// Glare can make some of that run as bright as the lamp. So this supposes that each nearby peak
// lies beyond a margin, and judges the paper by that margin and the nearby bars on this side of it.
fn without_lamp_under_glare(
  sweep: Sweep,
  filter: Filter,
  turns: Turns,
  turn: Int,
  nearby: Levels,
) -> Levels {
  require 1 <= turn < turns.count

  // Peaks are the even turns, so this rounds up.
  first_peak = max(turn - nearby_turns + 1, 0) / 2 * 2
  var levels = nearby
  for peak in first_peak..min(turn + nearby_turns, turns.count) by 2 {
    side = if peak < turn { 1 } else { -1 }
    at = margin_beside(turns, peak, side) else continue
    if not (0 <= at <= sweep.size() - filter.smoothing) { continue }

    var inside = turns.levels(peak + max(side, 0), turn + nearby_turns * side)
    inside.add(sweep.smoothed(at, filter.smoothing))
    if inside.is_too_bright(levels.white) { levels.white = inside.white }
  }

  levels
}

// Supposes that the two bars on one side of a peak are a guard, and so are two modules apart. If
// the peak is further out than that, this gives the sample that's one module outside the guard.
fn margin_beside(turns: Turns, peak: Int, side: Int) -> Int? {
  require 0 <= peak < turns.count and -1 <= side <= 1

  if not (0 <= peak + 3 * side < turns.count) { return none }

  bar = turns.items[peak + side].at
  pitch = turns.items[peak + 3 * side].at - bar
  if (turns.items[peak].at - bar).abs() <= pitch.abs() { none } else { bar - pitch * 3 / 4 }
}

// The levels of the turns that lie between two edges, which may be in either order.
fn Turns.levels(self, a: Int, b: Int) -> Levels {
  var levels = Levels {}
  for turn in max(min(a, b), 0)..min(max(a, b), @count) { levels.add(@items[turn].level) }
  levels
}

// When the brightness passed `level` on its way from one turn to the next. Noise can make it cross
// several times, so this adds up all the time that it spent on the starting side.
fn crossing(sweep: Sweep, filter: Filter, from: Turn, to: Turn, level: F64) -> F64 {
  require to.at <= sweep.size() - filter.smoothing

  side = if from.level > to.level { 1.0 } else { -1.0 }
  var strides = 0.0, before = side * (from.level - level)
  for at in from.at + filter.stride()..=to.at by filter.stride() {
    after = side * (sweep.smoothed(at, filter.smoothing) - level)
    strides += positive_share(before, after)
    before = after
  }

  F64(from.at) + strides * F64(filter.stride()) + F64(filter.smoothing) / 2.0
}

// How much of a straight line between two values is above 0.
fn positive_share(a: F64, b: F64) -> F64 {
  if max(a, b) <= 0.0 { 0.0 } else if min(a, b) > 0.0 { 1.0 } else { max(a, b) / (a - b).abs() }
}

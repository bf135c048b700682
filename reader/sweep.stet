// The samples of one sweep, in an order that doesn't depend on which way the wand went.
//
// Finding edges and following the speed both work from one end to the other, so near their limits
// they could treat a sweep and its mirror image differently. The samples are private so that all
// other code gets the same view of both.

part direction/sweep

pub type Sweep { samples: [u16], is_flipped: Bool } where samples.size > 0

// Takes whichever order is darker at the first sample where the two differ.
pub fn Sweep.new(samples: [u16]) -> Sweep {
  proved require samples.size > 0

  at = mirrored_count(samples)
  Sweep { samples, is_flipped: at < samples.size and samples[samples.size - 1 - at] < samples[at] }
}

// How many samples, from the start, are the same in both orders.
fn mirrored_count(samples: [u16]) -> Size {
  claim result <= samples.size
  claim every at in 0..result { samples[at] == samples[samples.size - 1 - at] }
  claim result == samples.size or samples[result] != samples[samples.size - 1 - result]

  for at in 0..samples.size {
    if samples[at] != samples[samples.size - 1 - at] { return at }
  }

  samples.size
}

// The samples as other code sees them.
pub spec fn Sweep.ordered(self) -> [u16] {
  opaque

  claim result.size == @size()

  if @is_flipped { @samples.reversed() } else { @samples }
}

pub fn Sweep.size(self) -> Size { @samples.size }

pub fn Sweep.sample(self, at: Int) -> u16 {
  require 0 <= at < @size()
  claim result == @ordered()[at]

  @samples[if @is_flipped { @samples.size - 1 - at } else { at }]
}

pub proof fn direction_is_hidden(forward: [u16], backward: [u16], at: Int) {
  require 0 <= at < forward.size and backward.size == forward.size
  require every i in 0..forward.size { backward[i] == forward[forward.size - 1 - i] }

  claim Sweep(forward).size() == Sweep(backward).size()
  claim Sweep(forward).sample(at) == Sweep(backward).sample(at)
}

// The mean of `width` samples, starting at `first`.
pub fn Sweep.smoothed(self, first: Int, width: Int) -> F64 {
  require first >= 0 and width >= 1 and first <= @size() - width

  var total = 0.0
  for at in first..first + width { total += F64(@sample(at)) }
  total / F64(width)
}

// The mean brightness between two times, where sample n lasts from time n to time n + 1. The
// first and last samples stand for all that came before and after the sweep.
pub fn Sweep.mean_between(self, from: F64, to: F64) -> F64 {
  first = from.floor().to_int_clamped(0, @size() - 1)
  last = to.floor().to_int_clamped(0, @size() - 1)
  if last <= first { return F64(@sample(first)) }

  var total = F64(@sample(first)) * (F64(first + 1) - from) + F64(@sample(last)) * (to - F64(last))
  for at in first + 1..last { total += F64(@sample(at)) }
  total / (to - from)
}

// The darkest and the brightest that the sweep gets, when it's smoothed over `width` samples.
pub fn Sweep.extremes(self, width: Int) -> (F64, F64) {
  require 1 <= width <= @size()

  var darkest = F64.infinity(), brightest = 0.0
  for first in 0..=@size() - width by width {
    level = @smoothed(first, width)
    darkest = min(darkest, level)
    brightest = max(brightest, level)
  }

  (darkest, brightest)
}

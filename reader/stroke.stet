// Follows the hand's changing speed across a label, to learn when the wand was over each module.

import ./edges { Edges }
import ./landmarks { Span, count_landmarks, find_landmarks, span_count }

// A landmark that's out of line by no more than this many modules can't change a digit.
const least_jerk = 0.2

// A change of pace by less than this ratio isn't a lurch, since the curve can follow it.
const least_lurch = 1.4

// The times and places are the landmarks', but the times leave out the lurch's delay.
pub type Stroke {
  times: [F64; span_count + 1],
  places: [F64; span_count + 1],
  lurch: Lurch? = none,
  // It was found by counting edges, and isn't the steadiest stroke across these bars.
  pub readonly is_second_choice: Bool = false,
}

// A change of pace that's too sudden for a curve through the landmarks. It's spread over `length`
// modules around `place`.
data Lurch { place: F64, length: F64, change: F64 }

// How much later the wand reaches a place than it would at the mean of the two paces.
fn Lurch.delay(self, place: F64) -> F64 {
  distance = (place - @place).abs()
  rounded = if distance >= @length / 2.0 {
    distance
  } else {
    distance * distance / @length + @length / 4.0
  }

  rounded * @change / 2.0
}

// The smooth stroke through the landmarks of this batch's label, if it has one.
pub fn follow(edges: Edges) -> Stroke? {
  found = try find_landmarks(edges)
  Stroke { times: found.times, places: found.places }
}

// The stroke that this batch's label has if it's flawless, unless that's the one already followed.
pub fn second_choice(edges: Edges, followed: Stroke?) -> Stroke? {
  counted = try count_landmarks(edges)
  if followed?.times == counted.times { return none }
  Stroke { times: counted.times, places: counted.places, is_second_choice: true }
}

// How many modules out of line a landmark is, and the time at which it would be in line. That's
// either a jerk of the hand, or a scuff beside the landmark that has moved it. Such a scuff can
// make the symbols on both sides pass for other digits.
pub data Jerk { landmark: Span, size: F64, steady_time: F64 }

pub fn Stroke.worst_jerk(self) -> Jerk {
  var worst = Jerk { landmark: 0, size: 0.0, steady_time: @times[0] }
  for landmark in 1..span_count {
    steady_time = @steady_time(landmark)
    size = (@times[landmark] - steady_time).abs() / @pace_where_spans_meet(landmark - 1, landmark)
    if size > worst.size and @times[landmark - 1] < steady_time < @times[landmark + 1] {
      worst = Jerk { landmark, size, steady_time }
    }
  }

  worst
}

// Puts the most jerky landmark back in line with the others, or gives none if they all are.
pub fn Stroke.steadied(self) -> Stroke? {
  jerk = @worst_jerk()
  if jerk.size <= least_jerk { return none }

  var times = @times
  times[jerk.landmark] = jerk.steady_time
  Stroke { ..self, times }
}

// Whether an outer guard took over twice as long as the symbol beside it suggests.
pub fn Stroke.has_stretched_guard(self) -> Bool {
  @true_pace(0) > 2.0 * @true_pace(1)
    or @true_pace(span_count - 1) > 2.0 * @true_pace(span_count - 2)
}

// A span's pace, with any lurch.
fn Stroke.true_pace(self, span: Span) -> F64 {
  (@time_at(@places[span + 1]) - @time_at(@places[span])) / @length(span)
}

// The landmarks can't show how sudden a lurch was, so each of these is tried.
pub table Suddenness | spans: Int | modules: F64 {
  sharp              | 1          | 3.0
  rounded            | 2          | 10.0
}

// Supposes that the hand lurched in the run of spans across which its pace changes most.
pub fn Stroke.with_lurch(self, suddenness: Suddenness) -> Stroke? {
  spans = suddenness.spans
  var sharpest: Lurch? = none, most = least_lurch
  for first in 1..span_count - spans {
    before = @pace(first - 1)
    after = @pace(first + spans)
    ratio = max(before, after) / min(before, after)

    // It came at the place where the two paces add up to the time that the run took.
    length = @places[first + spans] - @places[first]
    lead_in = (@times[first + spans] - @times[first] - after * length) / (before - after)
    if ratio > most and -1.0 < lead_in < length + 1.0 {
      sharpest = Lurch {
        place: @places[first] + lead_in,
        length: suddenness.modules,
        change: after - before,
      }

      most = ratio
    }
  }

  lurch = try sharpest
  var times = @times
  for landmark, place in @places { times[landmark] -= lurch.delay(place) }
  Stroke { ..self, times, lurch }
}

// When the other landmarks say that the wand passed this one. If the hand starts or stops in a
// margin, its time is too steep a curve of its place there, and the landmark that's one symbol in
// would look the most out of line. So for those two, the place is taken as a curve of the time.
fn Stroke.steady_time(self, landmark: Span) -> F64 {
  require landmark >= 1

  if landmark != 2 and landmark != span_count - 2 { return by_neighbors(landmark, @places, @times) }

  ahead = by_neighbors(landmark, @times, @places) - @places[landmark]
  @times[landmark] - ahead * @pace_where_spans_meet(landmark - 1, landmark)
}

// The y that a cubic through the four nearest other landmarks has at this one's x, by Lagrange's
// formula.
fn by_neighbors(landmark: Span, xs: [F64; span_count + 1], ys: [F64; span_count + 1]) -> F64 {
  first = (landmark - 2).clamp(0, span_count - 4)
  var y = 0.0
  for near in first..=first + 4 {
    if near == landmark { continue }
    var weight = 1.0
    for other in first..=first + 4 {
      if other == landmark or other == near { continue }
      weight *= (xs[landmark] - xs[other]) / (xs[near] - xs[other])
    }

    y += weight * ys[near]
  }

  y
}

// When the wand was `place` modules into the label. Between landmarks this is a cubic curve, so
// that the speed changes smoothly within a symbol too. In the margins, the speed is steady.
pub fn Stroke.time_at(self, place: F64) -> F64 {
  @curve_at(place) + if @lurch is some(lurch) { lurch.delay(place) } else { 0.0 }
}

fn Stroke.curve_at(self, place: F64) -> F64 {
  span = @places[1..span_count].count(landmark => landmark < place)
  length = @length(span)
  pace = @pace(span)
  done = (place - @places[span]) / length
  steady = @times[span] + done * length * pace
  if done <= 0.0 or done >= 1.0 { return steady }

  entering = @pace_where_spans_meet(max(span - 1, 0), span) - pace
  leaving = @pace_where_spans_meet(span, min(span + 1, span_count - 1)) - pace
  steady + length * done * (1.0 - done) * ((1.0 - done) * entering - done * leaving)
}

fn Stroke.length(self, span: Span) -> F64 { @places[span + 1] - @places[span] }
fn Stroke.pace(self, span: Span) -> F64 { (@times[span + 1] - @times[span]) / @length(span) }

// The shorter span counts for more, since its middle is nearer.
fn Stroke.pace_where_spans_meet(self, a: Span, b: Span) -> F64 {
  (@pace(a) * @length(b) + @pace(b) * @length(a)) / (@length(a) + @length(b))
}

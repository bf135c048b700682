// Follows the hand's changing speed across a label, to learn when the wand was over each module.
//
// Whatever its digits, a label has 16 landmarks: the edges where a guard or a symbol starts or
// ends. On a clean label they could be found by counting edges. But a scuff can add a bar and
// blur can hide one, so this looks for the landmarks that give the steadiest speed.

import ./edges { Edges, batch_turns, turns_between_batches }

// The spans between the landmarks. They're the same from either end of the label.
const span_count = 15
const span_modules: [u8; span_count] = [3, 7, 7, 7, 7, 7, 7, 5, 7, 7, 7, 7, 7, 7, 3]
const span_edges: [u8; span_count] = [3, 4, 4, 4, 4, 4, 4, 5, 4, 4, 4, 4, 4, 4, 3]
const guard_spans: [Span; 3] = [0, 7, 14]

pub type Span = Int where 0 <= it < span_count
type EdgeIndex = u8 where 1 <= it <= batch_turns

// The standard asks for 7 blank modules at each end, but dirt or a late trigger often leaves fewer.
const least_margin = 2.5

// A route's strain is the sum of its squared relative changes of speed, plus this for each bar
// that it takes to have been added or hidden.
const strain_per_bar = 0.25
const most_strain = 2.0

// A landmark that's out of line by no more than this many modules can't change a digit.
const least_jerk = 0.2

// A change of pace by less than this ratio isn't a lurch, since the curve can follow it.
const least_lurch = 1.4

// No route within `most_strain` can be off by more bars than this.
const most_odd_bars = 8

// A choice of edges for the landmarks so far. `pace` is the last span's, in samples per module.
data Route { landmarks: [EdgeIndex; span_count + 1], pace: F64, strain: F64 }

// The steadiest route for each number of bars added, from `-most_odd_bars` up.
type Routes = [Route?; 2 * most_odd_bars + 1]

// When the wand passed each landmark, and how many modules into the label that was. The times leave
// out the lurch's delay.
pub type Stroke {
  times: [F64; span_count + 1],
  places: [F64; span_count + 1],
  lurch: Lurch? = none,
}

// A change of pace that's too sudden for a curve through the landmarks. It's spread over `length`
// modules around `place`.
data Lurch { place: F64, length: F64, change: F64 }

// How much later the wand reaches a place than it would at the mean of the two paces.
fn Lurch.delay(self, place: F64) -> F64 {
  distance = (place - @place).abs()
  rounded = if distance >= @length / 2.0 {
    distance
  } else {
    distance * distance / @length + @length / 4.0
  }

  rounded * @change / 2.0
}

// Follows the likeliest label that starts in this batch, and too early for the next one. A
// label has more edges than that, so two can't start there.
pub fn follow(edges: Edges) -> Stroke? {
  var steadiest: Route? = none
  for start in 1..min(turns_between_batches + 2, edges.count) by 2 {
    for route in routes_from(edges, u8(start)) { keep_steadier(edit steadiest, route) }
  }

  stroke_along(try steadiest, edges)
}

fn routes_from(edges: Edges, start: EdgeIndex) -> Routes {
  var routes: Routes = [none; 2 * most_odd_bars + 1]
  routes[most_odd_bars] = Route { landmarks: [start; span_count + 1], pace: 0.0, strain: 0.0 }
  for span in 0..span_count {
    routes = extend_all(routes, edges, span)
    if routes.all(route => route is none) { break }
  }

  routes
}

fn extend_all(routes: Routes, edges: Edges, span: Span) -> Routes {
  var extended: Routes = [none; 2 * most_odd_bars + 1]
  for at, found in routes {
    route = found else continue
    for added in max(-1, -at)..min(3, routes.size - at) {
      keep_steadier(edit extended[at + added], extend(route, edges, span, added))
    }
  }

  extended
}

fn keep_steadier(edit kept: Route?, offered: Route?) {
  if offered is some(route) and route.strain < (kept?.strain else most_strain) { kept = route }
}

// Takes a route across one more span, supposing that it has `added` more bars than it should.
fn extend(route: Route, edges: Edges, span: Span, added: Int) -> Route? {
  require -1 <= added <= 2

  from = Int(route.landmarks[span])
  to = from + Int(span_edges[span]) + 2 * added
  if to <= from or to >= edges.count - 1 { return none }

  times = edges.times
  pace = (times[to] - times[from]) / F64(span_modules[span])
  if pace <= 0.0 { return none }

  // A margin has to be wide by the nearest symbol's pace too, or one thin bar could pass for a
  // whole guard with a margin beside it.
  start = Int(route.landmarks[0])
  if span <= 1 and times[start] - times[start - 1] < least_margin * pace { return none }
  if span == span_count - 1 and times[to + 1] - times[to] < least_margin * max(pace, route.pace) {
    return none
  }

  change = if span == 0 { 0.0 } else { 2.0 * (pace - route.pace) / (pace + route.pace) }
  var landmarks = route.landmarks
  landmarks[span + 1] = u8(to)
  Route {
    landmarks,
    pace,
    strain: route.strain + change * change + strain_per_bar * F64(added.abs()),
  }
}

fn stroke_along(route: Route, edges: Edges) -> Stroke {
  spread = ink_spread(route, edges)
  var stroke = Stroke { times: [0.0; span_count + 1], places: [0.0; span_count + 1] }, place = 0.0
  for landmark, edge in route.landmarks {
    stroke.times[landmark] = edges.times[edge]
    stroke.places[landmark] = place + if edge % 2 == 1 { -spread / 2.0 } else { spread / 2.0 }
    if landmark < span_count { place += F64(span_modules[landmark]) }
  }

  stroke
}

// How many modules too wide the bars were printed. The guards show it, since their bars and spaces
// should all be the same width.
fn ink_spread(route: Route, edges: Edges) -> F64 {
  var total = 0.0, guards = 0.0
  for span in guard_spans {
    from = Int(route.landmarks[span])
    to = Int(route.landmarks[span + 1])
    if to - from != span_edges[span] { continue }

    bar = mean_width(edges, from, to, true)
    space = mean_width(edges, from, to, false)
    total += (bar - space) / (bar + space)
    guards += 1.0
  }

  if guards == 0.0 { 0.0 } else { total / guards }
}

// The mean width of the bars, or of the spaces, between two edges.
fn mean_width(edges: Edges, from: Int, to: Int, of_bars: Bool) -> F64 {
  require 0 <= from and to <= batch_turns

  var total = 0.0, count = 0.0
  for edge in from..to {
    if (edge % 2 == 1) != of_bars { continue }
    total += edges.times[edge + 1] - edges.times[edge]
    count += 1.0
  }

  total / count
}

// How many modules out of line a landmark is, and the time at which it would be in line. That's
// either a jerk of the hand, or a scuff beside the landmark that has moved it. Such a scuff can
// make the symbols on both sides pass for other digits.
pub data Jerk { landmark: Span, size: F64, steady_time: F64 }

pub fn Stroke.worst_jerk(self) -> Jerk {
  var worst = Jerk { landmark: 0, size: 0.0, steady_time: @times[0] }
  for landmark in 1..span_count {
    steady_time = @time_by_neighbors(landmark)
    size = (@times[landmark] - steady_time).abs() / @pace_where_spans_meet(landmark - 1, landmark)
    if size > worst.size and @times[landmark - 1] < steady_time < @times[landmark + 1] {
      worst = Jerk { landmark, size, steady_time }
    }
  }

  worst
}

// Puts the most jerky landmark back in line with the others, or gives none if they all are.
pub fn Stroke.steadied(self) -> Stroke? {
  jerk = @worst_jerk()
  if jerk.size <= least_jerk { return none }

  var times = @times
  times[jerk.landmark] = jerk.steady_time
  Stroke { ..self, times }
}

// The landmarks can't show how sudden a lurch was, so each of these is tried.
pub table Suddenness | spans: Int | modules: F64 {
  sharp              | 1          | 3.0
  rounded            | 2          | 10.0
}

// Supposes that the hand lurched in the run of spans across which its pace changes most.
pub fn Stroke.with_lurch(self, suddenness: Suddenness) -> Stroke? {
  spans = suddenness.spans
  var sharpest: Lurch? = none, most = least_lurch
  for first in 1..span_count - spans {
    before = @pace(first - 1)
    after = @pace(first + spans)
    ratio = max(before, after) / min(before, after)

    // It came at the place where the two paces add up to the time that the run took.
    length = @places[first + spans] - @places[first]
    lead_in = (@times[first + spans] - @times[first] - after * length) / (before - after)
    if ratio > most and -1.0 < lead_in < length + 1.0 {
      sharpest = Lurch {
        place: @places[first] + lead_in,
        length: suddenness.modules,
        change: after - before,
      }

      most = ratio
    }
  }

  lurch = try sharpest
  var times = @times
  for landmark, place in @places { times[landmark] -= lurch.delay(place) }
  Stroke { times, places: @places, lurch }
}

// Where a cubic through the four nearest other landmarks puts this one, by Lagrange's formula.
fn Stroke.time_by_neighbors(self, landmark: Span) -> F64 {
  first = (landmark - 2).clamp(0, span_count - 4)
  var time = 0.0
  for near in first..=first + 4 {
    if near == landmark { continue }
    var weight = 1.0
    for other in first..=first + 4 {
      if other == landmark or other == near { continue }
      weight *= (@places[landmark] - @places[other]) / (@places[near] - @places[other])
    }

    time += weight * @times[near]
  }

  time
}

// When the wand was `place` modules into the label. Between landmarks this is a cubic curve, so
// that the speed changes smoothly within a symbol too. In the margins, the speed is steady.
pub fn Stroke.time_at(self, place: F64) -> F64 {
  @curve_at(place) + if @lurch is some(lurch) { lurch.delay(place) } else { 0.0 }
}

fn Stroke.curve_at(self, place: F64) -> F64 {
  span = @places[1..span_count].count(landmark => landmark < place)
  length = @length(span)
  pace = @pace(span)
  done = (place - @places[span]) / length
  steady = @times[span] + done * length * pace
  if done <= 0.0 or done >= 1.0 { return steady }

  entering = @pace_where_spans_meet(max(span - 1, 0), span) - pace
  leaving = @pace_where_spans_meet(span, min(span + 1, span_count - 1)) - pace
  steady + length * done * (1.0 - done) * ((1.0 - done) * entering - done * leaving)
}

fn Stroke.length(self, span: Span) -> F64 { @places[span + 1] - @places[span] }
fn Stroke.pace(self, span: Span) -> F64 { (@times[span + 1] - @times[span]) / @length(span) }

// The shorter span counts for more, since its middle is nearer.
fn Stroke.pace_where_spans_meet(self, a: Span, b: Span) -> F64 {
  (@pace(a) * @length(b) + @pace(b) * @length(a)) / (@length(a) + @length(b))
}

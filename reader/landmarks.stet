// Picks out the edges of a label whose places are known, to measure the hand's speed by.
//
// Whatever its digits, a label has 16 landmarks: the edges where a guard or a symbol starts or
// ends. There are two ways to find them. `find_landmarks` looks for those that give the steadiest
// speed, since a scuff can add a bar and blur can hide one. `count_landmarks` just counts edges,
// which finds a flawless label though the speed jumps. It's a second choice, which can show a rival
// or a second label but can't give a number.

import ./edges { Edges, batch_turns, turns_between_batches }

// The spans between the landmarks. They're the same from either end of the label.
pub const span_count = 15
const span_modules: [u8; span_count] = [3, 7, 7, 7, 7, 7, 7, 5, 7, 7, 7, 7, 7, 7, 3]
const span_edges: [u8; span_count] = [3, 4, 4, 4, 4, 4, 4, 5, 4, 4, 4, 4, 4, 4, 3]
const guard_spans: [Span; 3] = [0, 7, 14]

pub type Span = Int where 0 <= it < span_count
type EdgeIndex = u8 where 1 <= it <= batch_turns

// The standard asks for 7 blank modules at each end, but dirt or a late trigger often leaves fewer.
const least_margin = 2.5

// A route's strain is the sum of its squared relative changes of speed, plus this for each bar
// that it takes to have been added or hidden.
const strain_per_bar = 0.25
const most_strain = 2.0

// No route within `most_strain` can be off by more bars than this.
const most_odd_bars = 8

// A choice of edges for the landmarks so far. `pace` is the last span's, in samples per module.
data Route { landmarks: [EdgeIndex; span_count + 1], pace: F64, strain: F64 }

// The steadiest route for each number of bars added, from `-most_odd_bars` up.
type Routes = [Route?; 2 * most_odd_bars + 1]

// When the wand passed each landmark, and how many modules into the label that was.
pub data Landmarks { times: [F64; span_count + 1], places: [F64; span_count + 1] }

// Finds the likeliest label that starts in this batch, and too early for the next one. A
// label has more edges than that, so two can't start there.
pub fn find_landmarks(edges: Edges) -> Landmarks? {
  var steadiest: Route? = none
  for start in 1..end_of_starts(edges) by 2 {
    for route in routes_from(edges, u8(start)) { keep_steadier(edit steadiest, route) }
  }

  landmarks_along(try steadiest, edges)
}

// Finds a label with no bars added or hidden, by just counting edges. A sharp change of speed can
// make the search above miss it, from one end and not from the other, or beside other bars. So this
// goes by the guards, and not by the speed.
pub fn count_landmarks(edges: Edges) -> Landmarks? {
  var evenest: Route? = none, least = F64.infinity()
  for start in 1..end_of_starts(edges) by 2 {
    route = counted_route(edges, u8(start)) else continue
    unevenness = guard_unevenness(route, edges)
    if unevenness < least {
      evenest = route
      least = unevenness
    }
  }

  landmarks_along(try evenest, edges)
}

fn end_of_starts(edges: Edges) -> Int { min(turns_between_batches + 2, edges.count) }

fn Route.new(start: EdgeIndex) -> Route {
  Route { landmarks: [start; span_count + 1], pace: 0.0, strain: 0.0 }
}

fn counted_route(edges: Edges, start: EdgeIndex) -> Route? {
  var route = Route(start)
  for span in 0..span_count { route = try extend(route, edges, span, 0) }
  if route.strain < most_strain { route } else { none }
}

// A guard's bars and spaces should all be the same width.
fn guard_unevenness(route: Route, edges: Edges) -> F64 {
  times = edges.times
  var total = 0.0
  for span in guard_spans {
    for edge in Int(route.landmarks[span]) + 1..Int(route.landmarks[span + 1]) {
      total += squared_change(times[edge] - times[edge - 1], times[edge + 1] - times[edge])
    }
  }

  total
}

fn squared_change(before: F64, after: F64) -> F64 {
  change = 2.0 * (after - before) / (after + before)
  change * change
}

fn routes_from(edges: Edges, start: EdgeIndex) -> Routes {
  var routes: Routes = [none; 2 * most_odd_bars + 1]
  routes[most_odd_bars] = Route(start)
  for span in 0..span_count {
    routes = extend_all(routes, edges, span)
    if routes.all(route => route is none) { break }
  }

  routes
}

fn extend_all(routes: Routes, edges: Edges, span: Span) -> Routes {
  var extended: Routes = [none; 2 * most_odd_bars + 1]
  for at, found in routes {
    route = found else continue
    for added in max(-1, -at)..min(3, routes.size - at) {
      keep_steadier(edit extended[at + added], extend(route, edges, span, added))
    }
  }

  extended
}

fn keep_steadier(edit kept: Route?, offered: Route?) {
  if offered is some(route) and route.strain < (kept?.strain else most_strain) { kept = route }
}

// Takes a route across one more span, supposing that it has `added` more bars than it should.
fn extend(route: Route, edges: Edges, span: Span, added: Int) -> Route? {
  require -1 <= added <= 2

  from = Int(route.landmarks[span])
  to = from + Int(span_edges[span]) + 2 * added
  if to <= from or to >= edges.count - 1 { return none }

  times = edges.times
  pace = (times[to] - times[from]) / F64(span_modules[span])
  if pace <= 0.0 { return none }

  // A margin has to be wide by the nearest symbol's pace too, or one thin bar could pass for a
  // whole guard with a margin beside it.
  start = Int(route.landmarks[0])
  if span <= 1 and times[start] - times[start - 1] < least_margin * pace { return none }
  if span == span_count - 1 and times[to + 1] - times[to] < least_margin * max(pace, route.pace) {
    return none
  }

  change = if span == 0 { 0.0 } else { squared_change(route.pace, pace) }
  var landmarks = route.landmarks
  landmarks[span + 1] = u8(to)
  Route { landmarks, pace, strain: route.strain + change + strain_per_bar * F64(added.abs()) }
}

fn landmarks_along(route: Route, edges: Edges) -> Landmarks {
  spread = ink_spread(route, edges)
  var times = [0.0; span_count + 1], places = [0.0; span_count + 1], place = 0.0
  for landmark, edge in route.landmarks {
    times[landmark] = edges.times[edge]
    places[landmark] = place + if edge % 2 == 1 { -spread / 2.0 } else { spread / 2.0 }
    if landmark < span_count { place += F64(span_modules[landmark]) }
  }

  Landmarks { times, places }
}

// How many modules too wide the bars were printed. The guards show it, since their bars and spaces
// should all be the same width.
fn ink_spread(route: Route, edges: Edges) -> F64 {
  var total = 0.0, guards = 0.0
  for span in guard_spans {
    from = Int(route.landmarks[span])
    to = Int(route.landmarks[span + 1])
    if to - from != span_edges[span] { continue }

    bar = mean_width(edges, from, to, true)
    space = mean_width(edges, from, to, false)
    total += (bar - space) / (bar + space)
    guards += 1.0
  }

  if guards == 0.0 { 0.0 } else { total / guards }
}

// The mean width of the bars, or of the spaces, between two edges.
fn mean_width(edges: Edges, from: Int, to: Int, of_bars: Bool) -> F64 {
  require 0 <= from and to <= batch_turns

  var total = 0.0, count = 0.0
  for edge in from..to {
    if (edge % 2 == 1) != of_bars { continue }
    total += edges.times[edge + 1] - edges.times[edge]
    count += 1.0
  }

  total / count
}

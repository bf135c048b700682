import ./ean13
import ./edges { batch_turns }
import ./helpers { carton }

// The wand starts at 12 samples per module, and ends four times as fast.
fn true_time(place: F64) -> F64 { 200.0 + 12.0 * place - 9.0 * place * place / 190.0 }

// The places of a label's 60 edges, with each bar `spread` too wide.
fn edge_places(spread: F64 = 0.0) -> List<F64> {
  bars = [false] + ean13.label_bars(carton)[..] + [false]
  var places = List<F64>()
  for at in 0..96 {
    if bars[at] == bars[at + 1] { continue }
    places.push(F64(at) + if bars[at] { spread / 2.0 } else { -spread / 2.0 })
  }

  places
}

fn followed(places: List<F64>, starts_at: F64 = -9.0, ends_at: F64 = 104.0) -> Stroke? {
  var times = [true_time(starts_at); batch_turns + 1]
  for at, place in places.sorted_by(each => each) + [ends_at] { times[at + 1] = true_time(place) }
  follow(Edges { times, count: places.size + 2, next_batch: none })
}

fn is_accurate(found: Stroke?) -> Bool {
  stroke = found else return false
  List.filled_by(96, module => F64(module)).all(place => {
    true_time(place - 0.05) < stroke.time_at(place) < true_time(place + 0.05)
  })
}

test "a quickening stroke is followed to a twentieth of a module" {
  expect is_accurate(followed(edge_places(each(-0.4, 0.0, 0.4))))
}

test "a speck in any module doesn't throw the landmarks off" {
  place = F64(each(0..95))
  expect is_accurate(followed(edge_places() + [place + 0.4, place + 0.6]))
}

test "a hidden bar or space doesn't throw the landmarks off" {
  var places = edge_places()
  first = each(4, 9, 21, 34, 53)
  places.remove_range(first, first + 2)
  expect is_accurate(followed(places))
}

test "bars that stop early, or have no margin, aren't a label" {
  expect followed(copy edge_places()[..30]) is none
  expect followed(edge_places(), ends_at: 95.5) is none
}

test "a label doesn't start at a bar that has no margin before it" {
  // It may still be tried from after a wide space, and matching then rejects it.
  stroke = followed(edge_places(), starts_at: -0.5)
  expect (stroke?.time_at(0.0) else F64.infinity()) > true_time(1.0)
}

test "a landmark that a scuff has moved can be put back" {
  var places = edge_places()
  expect followed(places)?.steadied() is none
  places[each(7, 11, 23, 36, 48)] += each(-0.7, 0.7)
  expect not is_accurate(followed(places))
  expect is_accurate(followed(places)?.steadied())
}

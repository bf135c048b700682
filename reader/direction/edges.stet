part of edges

import ../sweep { smoothed_agrees }

pub proof fn edges_agree(a: Sweep, b: Sweep, filter: Filter, from: Size) {
  require a.is_like(b) and from <= a.size() - filter.smoothing

  claim identical(find_edges(a, filter, from), find_edges(b, filter, from))

  turns_agree(a, b, filter, from)
  turns = find_turns(a, filter, from)
  prove every n in 0..turns.count {
    identical(
      find_edges.given(a, filter, from).after(n).times,
      find_edges.given(b, filter, from).after(n).times,
    )
  } by {
    if n > 0 {
      levels_agree(a, b, filter, turns, n)
      level = edge_level(turns, n, levels_around(a, filter, turns, n))
      crossings_agree(a, b, filter, turns.items[n - 1], turns.items[n], level)
    }
  }
}

proof fn turns_agree(a: Sweep, b: Sweep, filter: Filter, from: Size) {
  require a.is_like(b) and from <= a.size() - filter.smoothing

  claim identical(find_turns(a, filter, from), find_turns(b, filter, from))

  passes = find_turns.given(a, filter, from).passes()
  turns_agree_after(a, b, filter, from, passes)
  turns_agree_after(b, a, filter, from, find_turns.given(b, filter, from).passes())
  unfold find_turns
}

proof fn turns_agree_after(a: Sweep, b: Sweep, filter: Filter, from: Size, n: Int) {
  require a.is_like(b) and from <= a.size() - filter.smoothing
  require n >= 0 and find_turns.given(a, filter, from).reaches(n)

  claim find_turns.given(b, filter, from).reaches(n)
  claim n <= find_turns.given(b, filter, from).passes()
  claim 0 <= find_turns.given(a, filter, from).after(n).newest < batch_turns
  claim find_turns.given(a, filter, from).after(n).newest
    == find_turns.given(b, filter, from).after(n).newest
  claim identical(
    find_turns.given(a, filter, from).after(n).items,
    find_turns.given(b, filter, from).after(n).items,
  )

  smoothed_agrees(a, b, filter.smoothing)
  if n > 0 { turns_agree_after(a, b, filter, from, n - 1) }
  at = from + n * filter.stride()
  prove identical(a.smoothed(at, filter.smoothing), b.smoothed(at, filter.smoothing))
}

proof fn levels_agree(a: Sweep, b: Sweep, filter: Filter, turns: Turns, turn: Int) {
  require a.is_like(b) and 1 <= turn < turns.count

  claim identical(levels_around(a, filter, turns, turn), levels_around(b, filter, turns, turn))

  smoothed_agrees(a, b, filter.smoothing)
  nearby = without_plain_lamp(turns, turn, turns.levels(turn - nearby_turns, turn + nearby_turns))
  prove every n in 0..without_lamp_under_glare.given(a, filter, turns, turn, nearby).passes() + 1 {
    identical(
      without_lamp_under_glare.given(a, filter, turns, turn, nearby).after(n).levels,
      without_lamp_under_glare.given(b, filter, turns, turn, nearby).after(n).levels,
    )
  }
}

proof fn crossings_agree(a: Sweep, b: Sweep, filter: Filter, from: Turn, to: Turn, level: F64) {
  require a.is_like(b) and to.at <= a.size() - filter.smoothing

  claim identical(crossing(a, filter, from, to, level), crossing(b, filter, from, to, level))

  smoothed_agrees(a, b, filter.smoothing)
  prove every n in 0..crossing.given(a, filter, from, to, level).passes() + 1 {
    identical(
      crossing.given(a, filter, from, to, level).after(n).strides,
      crossing.given(b, filter, from, to, level).after(n).strides,
    )
      and identical(
        crossing.given(a, filter, from, to, level).after(n).before,
        crossing.given(b, filter, from, to, level).after(n).before,
      )
  }
}

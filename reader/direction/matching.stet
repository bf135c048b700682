part of matching

import ../sweep { mean_agrees }

pub proof fn strips_agree(a: Sweep, b: Sweep, stroke: Stroke) {
  require a.is_like(b)

  claim identical(measure(a, stroke), measure(b, stroke))

  prove every n in 0..strip_size + 1 {
    identical(
      measure.given(a, stroke).loop(1).after(n).brightness,
      measure.given(b, stroke).loop(1).after(n).brightness,
    )
  } by {
    place = F64(n - 1 - margin)
    mean_agrees(a, b, stroke.time_at(place + 0.15), stroke.time_at(place + 0.85))
  }
}

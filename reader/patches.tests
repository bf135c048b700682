import random
import ./drawing { label, sharp }
import ./helpers { carton }

fn faintest_in(samples: List<u16>) -> Levels? { least_patch(Sweep(samples), :contrast)?.levels }

test "faint bars are found beside bold ones, at any speed" {
  bars = label(carton, margin: 0)
  samples = sharp(bars, 65535, 0) + sharp(bars, 1010, 1000, each(1, 2, 5, 40))
  expect faintest_in(samples) is some(levels) and levels.black >= 1000.0 and levels.white <= 1010.0
}

test "noise, a slope and a lamp aren't bars" {
  var rng = random.new(1)
  noise = List.filled_by(500, _ => u16(rng.below(50) + rng.below(50)))
  expect faintest_in(noise) is none
  expect faintest_in(List.filled_by(500, at => noise[at] + u16(3 * at))) is none
  expect faintest_in(noise + List.filled(40, u16(4095)) + noise) is none
}

import random
import ./ean13
import ./helpers { digits_of }

fn bars(paper: u16, ink: u16, pace: Size) -> List<u16> {
  modules = ean13.label_bars(digits_of("4006381333931"))
  modules[..].flat_map(is_bar => List.filled(pace, if is_bar { ink } else { paper }))
}

fn faintest_in(samples: List<u16>) -> Levels? { least_patch(Sweep(samples), :contrast)?.levels }

test "faint bars are found beside bold ones, at any speed" {
  samples = bars(65535, 0, 4) + bars(1010, 1000, each(1, 2, 5, 40))
  expect faintest_in(samples) is some(levels) and levels.black >= 1000.0 and levels.white <= 1010.0
}

test "noise, a slope and a lamp aren't bars" {
  var rng = random.new(1)
  noise = List.filled_by(500, _ => u16(rng.below(50) + rng.below(50)))
  expect faintest_in(noise) is none
  expect faintest_in(List.filled_by(500, at => noise[at] + u16(3 * at))) is none
  expect faintest_in(noise + List.filled(40, u16(4095)) + noise) is none
}

test "a sweep and its mirror image look the same" (samples: List<u16>) {
  if samples.is_empty() { return }
  mirrored = samples.reversed()
  for at in 0..samples.size {
    expect Sweep(samples).sample(at) == Sweep(mirrored).sample(at)
  }
}

test "a mean counts each sample for the time that it lasts" {
  samples: [u16; 4] = [10, 20, 40, 80]
  sweep = Sweep(samples)
  expect sweep.mean_between(1.2, 1.7) == 20.0
  expect sweep.mean_between(0.5, 2.5) == 22.5
  expect sweep.mean_between(-2.0, 2.0) == 12.5
  expect sweep.mean_between(3.0, 9.0) == 80.0
}

test "smoothing narrows the extremes" {
  samples: [u16; 4] = [10, 20, 40, 80]
  expect Sweep(samples).extremes(1) == (10.0, 80.0)
  expect Sweep(samples).extremes(2) == (15.0, 60.0)
}

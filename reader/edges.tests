const plain = Filter { smoothing: 1, noise: 50.0 }

fn times_in(samples: List<u16>, filter: Filter = plain) -> List<F64> {
  edges = find_edges(Sweep(samples), filter, 0)
  copy edges.times[..edges.count]
}

test "a sharp bar has an edge on each side" {
  expect times_in([900, 900, 900, 100, 100, 900, 900, 900]) == [0.0, 3.0, 5.0, 8.0]
}

test "an edge can fall within a sample" {
  expect times_in([900, 900, 500, 100, 100, 500, 900, 900]) == [0.0, 2.5, 5.5, 8.0]
}

test "a ripple that's no more than the noise has no edges" {
  expect times_in([900, 850, 900, 850, 900]) == [0.0, 5.0]
  expect times_in([900, 849, 900, 849, 900]).size == 6
}

test "smoothing removes a ripple, and leaves a wide bar where it was" {
  light: List<u16> = [1000, 800, 1000, 800, 1000, 800]
  dark: List<u16> = [0, 200, 0, 200, 200, 0, 200, 0]
  times = times_in(light + dark + light.reversed(), Filter { smoothing: 2, noise: 150.0 })
  expect times.size == 4 and times[1].is_near(6.0, 0.3) and times[2].is_near(14.0, 0.3)
}

test "a bar under glare is found, though it's brighter than the paper elsewhere" {
  expect times_in([300, 100, 300, 600, 900, 700, 900, 600, 300, 100, 300]).size == 8
}

test "the next batch repeats the later edges of the one before" {
  stripes = List.filled_by(401, at => u16(if at % 2 == 0 { 900 } else { 100 }))
  first = find_edges(Sweep(stripes), plain, 0)
  second = find_edges(Sweep(stripes), plain, first.next_batch else panic("there are more edges"))
  expect first.times[45..128] == second.times[1..84]
  expect find_edges(Sweep(stripes), plain, 320).next_batch is none
}

test "something brighter beyond the margins doesn't move an edge" {
  paper = List.filled(6, u16(900))
  bars = paper + List.filled_by(61, at => u16(if at % 2 == 0 { 100 } else { 900 })) + paper
  beyond = List.filled(5, u16(each(1100, 4095, 65535)))
  expect times_in(beyond + bars + beyond) == times_in(paper[..5] + bars + paper[..5])
}

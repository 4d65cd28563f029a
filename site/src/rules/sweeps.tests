import ./decoder { sure_reading }

const burst = Span { from: 0, to: 200 }

// One reading every 20 ms, at each of these bins.
fn sweep_through(bins: [Int], heading: Heading, firings: Int = 3) -> Sweep? {
  readings = List.filled_by(bins.size, i => {
    sure_reading(Span { from: 20 * i, to: 20 * i + 20 }, firings, heading.spot(bins[i]))
  })

  find_sweep(burst, readings)
}

test "a steady march is a sweep, and it's reversed if its cells mark the other way" {
  expect sweep_through([2, 6, 10, 14, 18, 22], :east)
    == Sweep { span: burst, from: 125, to: 1125, speed: 10.0, is_reversed: false }
  expect sweep_through([18, 15, 12, 9, 6, 3], :east)
    == Sweep { span: burst, from: 925, to: 175, speed: 7.5, is_reversed: true }
  expect sweep_through([18, 15, 12, 9, 6, 3], :west)?.is_reversed == false
}

test "a jumble, a shuffle on the spot, leaps and too little evidence aren't sweeps" {
  expect sweep_through([2, 50, 10, 44, 18, 55], :east) is none
  expect sweep_through([2, 3, 4, 5, 6, 7], :east) is none
  expect sweep_through([9, 9, 9, 9, 9, 9], :east) is none
  expect sweep_through([2, 8, 14, 20, 26], :east) is none
  expect sweep_through([2, 3, 25, 26, 50, 51], :east) is none
  expect sweep_through([2, 6, 10, 14, 18, 22], :east, firings: 1) is none
}

test "a stray reading at the end doesn't hide a sweep, or stretch it" {
  expect sweep_through([2, 6, 10, 14, 18, 22, 2], :east)?.to == 1125
}

test "a sweep doesn't end further on than any place that was read" {
  expect sweep_through([2, 9, 16, 20, 22, 22], :east)?.to == 1125
}

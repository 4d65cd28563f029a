import ./decoder { sure_reading }
import ./recording { Recording }
import ./samples { route_through, run_of }

const burst = Span { from: 0, to: 200 }

// The rat has run the whole track eastward, and westward only through the first few bins.
fn maps_back_through(bin_count: Int) -> Maps {
  route = route_through(List.filled_by(60, bin => (bin, 20)))
  Maps(Recording { route, cells: [] }, [run_of(0, 1200, :east), run_of(0, 20 * bin_count, :west)])
}

// One reading every 20 ms, at each of these bins.
fn sweep_through(bins: [Int], heading: Heading, firings: Int = 3) -> Sweep? {
  readings = List.filled_by(bins.size, i => {
    sure_reading(Span { from: 20 * i, to: 20 * i + 20 }, firings, heading.spot(bins[i]))
  })

  find_sweep(burst, readings, maps_back_through(60))
}

test "a steady march is a sweep, and it's reversed if its cells mark the other way" {
  expect sweep_through([2, 6, 10, 14, 18, 22], :east)
    == Sweep { span: burst, from: 125, to: 1125, speed: 10.0, kind: :forward }
  expect sweep_through([18, 15, 12, 9, 6, 3], :east)
    == Sweep { span: burst, from: 925, to: 175, speed: 7.5, kind: :reverse }
  expect sweep_through([18, 15, 12, 9, 6, 3], :west)?.kind == :forward
}

// An eastward sweep whose last readings are in the eastward maps, and the others in the westward.
fn kind_of(westward_count: Int, bins_run_back: Int) -> Kind? {
  readings = List.filled_by(6, i => {
    heading = if i < westward_count { Heading.west } else { Heading.east }
    sure_reading(Span { from: 20 * i, to: 20 * i + 20 }, 3, heading.spot(2 + 4 * i))
  })

  find_sweep(burst, readings, maps_back_through(bins_run_back))?.kind
}

test kind_of {
  2, 60 => Kind.forward
  4, 60 => Kind.reverse
  3, 60 => Kind.unknown
  0, 0  => Kind.unknown
  2, 7  => Kind.reverse
}

test "a jumble, a shuffle on the spot, leaps and too little evidence aren't sweeps" {
  expect sweep_through([2, 50, 10, 44, 18, 55], :east) is none
  expect sweep_through([2, 3, 4, 5, 6, 7], :east) is none
  expect sweep_through([9, 9, 9, 9, 9, 9], :east) is none
  expect sweep_through([2, 8, 14, 20, 26], :east) is none
  expect sweep_through([2, 3, 25, 26, 50, 51], :east) is none
  expect sweep_through([2, 6, 10, 14, 18, 22], :east, firings: 1) is none
}

test "a stray reading at the end doesn't hide a sweep, or stretch it" {
  expect sweep_through([2, 6, 10, 14, 18, 22, 2], :east)?.to == 1125
}

test "a sweep doesn't end further on than any place that was read" {
  expect sweep_through([2, 9, 16, 20, 22, 22], :east)?.to == 1125
}

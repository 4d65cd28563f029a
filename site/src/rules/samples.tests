// A recording that's small enough to work out by hand.
import ./hearing { Hearing, all_cells }
import ./recording { CellIndex, Recording }
import ./runs { Run }
import ./span { Span }
import ./track { Heading, Place, Route, frame_length, middle_of }
import ./train { Train }

// The rat stays in each bin for so many milliseconds.
pub fn route_through(stays: [(Int, Int)]) -> Route {
  Route {
    places: stays.flat_map(
      ((bin, length)) => List<Place>.filled(length / frame_length, middle_of(bin))
    ),
  }
}

pub fn run_of(from: Int, to: Int, heading: Heading) -> Run {
  Run { span: Span { from, to }, heading }
}

// The rat goes east through bins 1, 2 and 3, lingering in bin 2, and rests. It comes back, rests,
// and goes east again, this time as far as bin 4.
pub fn small_recording() -> Recording {
  route = route_through([
    (1, 200), (2, 800), (3, 200), (3, 800),
    (3, 200), (2, 200), (1, 200), (1, 400),
    (1, 200), (2, 200), (3, 200), (4, 200),
  ])

  // One cell fires ten times a second everywhere. The others like bin 1, and bin 3 going east.
  steady = Train(List.filled_by(38, i => 100 * i))
  west_end = Train([10, 20, 30, 40, 2410, 2420, 3010, 3020, 3030, 3040])
  east_end = Train([1010, 1020, 1030, 1500, 3410, 3420, 3430, 3440, 3450])
  Recording { route, cells: [steady, west_end, east_end] }
}

pub fn small_runs() -> List<Run> {
  [run_of(0, 1200, :east), run_of(2000, 2600, :west), run_of(3000, 3800, :east)]
}

// Hears just these cells, which are counted from 0.
pub fn only(cells: [Int]) -> Hearing {
  all_cells.ignoring(
    List<CellIndex>.filled_by(40, cell => cell).filter(cell => not cells.has(cell))
  )
}

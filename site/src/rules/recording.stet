import ./track { Route }
import ./train { Train, most_cells }

pub type Cells = List<Train> where it.size <= most_cells

// People number the cells from 1, and the code from 0.
pub type CellIndex = Int where 0 <= it < most_cells

// All that the analysis is given: where the camera saw the rat, and when each cell fired.
pub data Recording { route: Route, cells: Cells }

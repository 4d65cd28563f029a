// Which cells the decoder listens to. Each is heard or ignored.
must not panic

import ./recording { CellIndex }
import ./train { most_cells }

pub type Hearing { is_heard: List<Bool> }
  claim @is_heard.size == most_cells

pub const all_cells = Hearing.first(most_cells)

// Hears the first `count` cells, and ignores the rest.
pub fn Hearing.first(count: Int) -> Hearing {
  claim every cell: CellIndex { result.has(cell) == (cell < count) }

  Hearing { is_heard: List.filled_by(most_cells, cell => cell < count) }
}

pub fn Hearing.has(self, cell: CellIndex) -> Bool { @is_heard[cell] }

pub fn Hearing.has_all(self) -> Bool {
  claim result == every cell: CellIndex { @has(cell) }

  @is_heard.all(is_heard => is_heard)
}

// The cells that are heard, in order, of a recording that has this many.
pub fn Hearing.cells(self, cell_count: Size) -> List<CellIndex> {
  proved require cell_count <= most_cells
  claim result.size <= cell_count
  claim every cell: CellIndex { result.has(cell) == (cell < cell_count and @has(cell)) }

  List<CellIndex>.filled_by(cell_count, cell => cell).filter(cell => @has(cell))
}

pub fn Hearing.count(self) -> Size { @cells(most_cells).size }

// Hears the cell if it was ignored, and ignores it if it was heard.
pub fn Hearing.toggled(self, changed: CellIndex) -> Hearing {
  claim every cell: CellIndex { (result.has(cell) != @has(cell)) == (cell == changed) }

  var next = self
  next.is_heard[changed] = not @has(changed)
  next
}

pub fn Hearing.ignoring(self, cells: [CellIndex]) -> Hearing {
  claim every cell: CellIndex { result.has(cell) == (@has(cell) and not cells.has(cell)) }

  Hearing { is_heard: List.filled_by(most_cells, cell => @has(cell) and not cells.has(cell)) }
}

// A stretch of the track.
must not panic

import ./favorites { Favorite }
import ./recording { CellIndex }
import ./track { Place, middle_of }
import ./train { most_cells }

// Its ends are in centimeters. It includes the west one, and leaves out the east.
pub data TrackStretch { west: Int, east: Int }

pub fn TrackStretch.has(self, place: Place) -> Bool {
  claim result == (10 * @west <= place < 10 * @east)

  @west <= place / 10 < @east
}

// The cells whose favorite places are in the stretch, given each cell's favorite.
pub fn TrackStretch.cells(self, favorites: [Favorite?]) -> List<CellIndex> {
  proved require favorites.size == most_cells
  claim every cell: CellIndex {
    result.has(cell) == (favorites[cell] is some(favorite) and @has(middle_of(favorite.bin())))
  }

  List<CellIndex>
    .filled_by(most_cells, cell => cell)
    .filter(cell => favorites[cell] is some(favorite) and @has(middle_of(favorite.bin())))
}

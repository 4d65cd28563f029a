// Each cell's firings are drawn in a lane. This puts the lanes in order, from the top down.
must not panic

import ../rules/favorites { Favorite }

pub table Order | label: Str {
  recorded      | "As recorded"
  by_place      | "By place"
  by_direction  | "By direction"
}

// Returns the cell in each lane, given each cell's favorite.
pub fn arrange(favorites: [Favorite?], order: Order) -> List<Size> {
  // Every cell has one lane.
  claim is_permutation(result, range_list(0, favorites.size))

  // The east end is at the top, as it is in the chart of position. Cells with no favorite go last.
  claim if order == :by_place {
    every lane in 1..result.size {
      if favorites[result[lane]] is some(below) {
        favorites[result[lane - 1]] is some(above) and above.bin() >= below.bin()
      }
    }
  }

  var cells = List<Size>.filled_by(favorites.size, cell => cell)
  cells.sort_by(cell => rank(favorites[cell], order))
  cells
}

fn rank(favorite: Favorite?, order: Order) -> (Int, Int) {
  if order == :recorded { return (0, 0) }
  found = favorite else return (favorites.Direction.all.size, 0)
  (if order == :by_direction { Int(found.direction) } else { 0 }, -found.bin())
}

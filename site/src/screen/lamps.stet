// Each cell with a favorite has a lamp, under that bin of the track. This puts the lamps in rows.
must not panic

import ../rules/favorites { Favorite }

// The row of a cell's lamp, counting down from 0, given each cell's favorite. Lamps that share a
// bin hang one below another, in the order of their cells.
pub fn row_of(favorites: [Favorite?], cell: Size) -> Size {
  proved require cell < favorites.size

  own = favorites[cell] else return 0
  favorites[..cell].count(known => known is some(other) and other.bin() == own.bin())
}

// However many cells have one favorite place, no lamp is put on top of another.
pub proof fn no_lamp_hides_another(favorites: [Favorite?], cell: Size, other: Size) {
  require cell < other < favorites.size

  claim if favorites[cell] is some(one) and favorites[other] is some(another) {
    one.bin() != another.bin() or row_of(favorites, cell) != row_of(favorites, other)
  }
}

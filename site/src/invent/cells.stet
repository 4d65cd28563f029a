// Invents what each cell cares about.
import random { Rng }
import ../rules/track { Heading }

pub const place_cell_count = 36
pub const other_cell_count = 4

// The place cells' centers are spread between these places, in millimeters.
const first_center = 120.0
const last_center = 2880.0

// The stretch of track where a cell fires. `width` is a standard deviation, and `peak` is in
// firings a second.
pub data Field { center: F64, width: F64, peak: F64, headings: List<Heading> }

// A cell fires `background` times a second wherever the rat is, and `eagerness` more while it runs.
pub data Cell { field: Field?, background: F64, eagerness: F64 = 0.0 }

// An electrode picks up cells in no particular order, so they're shuffled.
pub fn invent_cells(edit rng: Rng) -> List<Cell> {
  claim result.size == place_cell_count + other_cell_count

  var cells = List<Cell>()
  for rank in 0..place_cell_count {
    cells.push(Cell { field: invent_field(edit rng, rank), background: 0.03 + 0.12 * rng.float() })
  }

  for _ in 0..other_cell_count {
    cells.push(Cell {
      field: none,
      background: 0.4 + 0.6 * rng.float(),
      eagerness: 4.0 + 3.0 * rng.float(),
    })
  }

  rng.shuffle(edit cells)
  cells
}

// Neighbors take turns at each direction, so that both directions are covered all along the track.
fn invent_field(edit rng: Rng, rank: Int) -> Field {
  share = (F64(rank) + 0.15 + 0.7 * rng.float()) / F64(place_cell_count)
  Field {
    center: first_center + share * (last_center - first_center),
    width: 85.0 + 45.0 * rng.float(),
    peak: 16.0 + 18.0 * rng.float(),
    headings: match rank % 3 {
      0 => [:east]
      1 => [:east, :west]
      else => [:west]
    },
  }
}

// How far through the field a place is, in widths. It's negative before the center.
pub fn Field.progress(self, place: F64, heading: Heading) -> F64 {
  (place - @center) * F64(heading.sign) / @width
}

// How strongly a place excites the cell, from 0 to 1.
pub fn Field.drive(self, place: F64, heading: Heading) -> F64 {
  progress = @progress(place, heading)
  if progress.abs() > 4.0 or not @headings.has(heading) { return 0.0 }
  (-progress * progress / 2.0).exp()
}

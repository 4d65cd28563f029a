// Which lane each cell is in, and which cell is chosen.
import ../rules/recording { CellIndex }
import ../rules/train { most_cells }
import ../screen/lanes { Order, arrange }
import ./lab
import ./motion { animate }

type Lanes = List<Size> where it.size == most_cells and it.all(cell => cell < most_cells)
type Depths = List<F64> where it.size <= most_cells
type AllDepths = Depths where it.size == most_cells

pub var order = Order.by_place

// The cell in each lane, from the top down.
pub live lanes: Lanes = arrange(lab.study.favorites, @order)

// Where each cell's lane is drawn, in lanes from the top. It's between two while they slide.
// There are none until the first rat is ready.
pub var depths: Depths = []

pub fn sort(order: Order) { @order = order }

task slide_lanes {
  run while lab.is_ready
  restart on @lanes

  var goals = List.filled(@lanes.size, 0.0)
  for lane, cell in @lanes { goals[cell] = F64(lane) }

  starts: AllDepths = if @depths.size == goals.size { @depths } else { goals }
  @depths = starts
  await animate(900ms, share => {
    @depths =
      List.filled_by(goals.size, cell => starts[cell] + share * (goals[cell] - starts[cell]))
  })
}

// The cell whose map is shown in detail.
pub var chosen: CellIndex = 0

// In the spotlight, the other lanes are dimmed, and the cell's firings are drawn along the rat's
// path.
pub var is_spotlit = false

pub fn choose(cell: CellIndex) { @chosen = cell }

pub fn set_spotlight(is_on: Bool) { @is_spotlit = is_on }

// Chooses the cell whose lane is this share of the way down.
pub fn choose_at(share: F64) {
  @chosen = @lanes[(share * F64(@lanes.size)).floor().to_int_clamped(0, @lanes.size - 1)]
}

// Moves the choice down by a number of lanes, and wraps round at the ends.
pub fn choose_next(step: i8) {
  lane = @lanes.find(@chosen) else return
  @chosen = @lanes[(lane + step).floor_mod(@lanes.size)]
}

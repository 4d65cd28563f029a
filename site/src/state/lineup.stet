// Which lane each cell is in, and which cell is chosen.
import ../rules/lanes { Order, arrange }
import ./lab
import ./motion { animate }

pub var order = Order.by_place

// The cell in each lane, from the top down.
pub live lanes = arrange(lab.study.favorites, @order)

// Where each cell's lane is drawn, in lanes from the top. It's between two while they slide.
pub var depths = List<F64>()

pub fn sort(order: Order) { @order = order }

task slide_lanes {
  restart on @lanes

  var goals = List.filled(@lanes.size, 0.0)
  for lane, cell in @lanes { goals[cell] = F64(lane) }

  if @depths.size != goals.size { @depths = goals }
  starts = @depths
  await animate(900ms, share => {
    @depths =
      List.filled_by(goals.size, cell => starts[cell] + share * (goals[cell] - starts[cell]))
  })
}

// The cell whose map is shown in detail. People number the cells from 1, and the code from 0.
pub var chosen: Size = 0

// In the spotlight, the other lanes are dimmed, and the cell's firings are drawn along the rat's
// path.
pub var is_spotlit = false

pub fn choose(cell: Size) { @chosen = cell }

pub fn set_spotlight(is_on: Bool) { @is_spotlit = is_on }

// Chooses the cell whose lane is this share of the way down.
pub fn choose_at(share: F64) {
  @chosen = @lanes[(share * F64(@lanes.size)).floor().to_int_clamped(0, @lanes.size - 1)]
}

// Moves the choice down by a number of lanes, and wraps round at the ends.
pub fn choose_next(step: Int) {
  lane = @lanes.find(@chosen) else return
  @chosen = @lanes[(lane + step).floor_mod(@lanes.size)]
}

// Which lane each cell is in.
import ../rules/lanes { Order, arrange }
import ./lab
import ./motion { animate }

pub var order = Order.by_place

// The cell in each lane, from the top down.
pub live lanes = arrange(lab.study.favorites, @order)

// Where each cell's lane is drawn, in lanes from the top. It's between two while they slide.
pub var depths = List<F64>()

pub fn sort(order: Order) { @order = order }

task slide_lanes {
  restart on @lanes

  var goals = List.filled(@lanes.size, 0.0)
  for lane, cell in @lanes { goals[cell] = F64(lane) }

  if @depths.size != goals.size { @depths = goals }
  starts = @depths
  await animate(900ms, share => {
    @depths =
      List.filled_by(goals.size, cell => starts[cell] + share * (goals[cell] - starts[cell]))
  })
}

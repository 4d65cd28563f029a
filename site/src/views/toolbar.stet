import icons { Icon }
import ../rules/lanes { Order }
import ../rules/viewport { longest_view, shortest_view }
import ../state/camera
import ../state/lineup
import ./icon_button { IconButton }

pub view Toolbar() {
  <div class="toolbar">
    <Zoom/>
    <div class="segmented" role="group" aria-label="Order of the lanes">
      for order in Order.all {
        <button aria-pressed={lineup.order == order} on.click={lineup.sort(order)}>
          {order.label}
        </button>
      }
    </div>
  </div>
}

view Zoom() {
  live is_all_shown = camera.goal.length == longest_view

  <div class="tools" role="group" aria-label="Zoom">
    <IconButton label="Zoom out" disabled={@is_all_shown} on.click={camera.zoom(1.0 / 3.0)}>
      <Icon name={icons.zoom_out}/>
    </IconButton>
    <IconButton
      label="Zoom in"
      disabled={camera.goal.length == shortest_view}
      on.click={camera.zoom(3.0)}
    >
      <Icon name={icons.zoom_in}/>
    </IconButton>
    <button class="ghost" disabled={@is_all_shown} on.click={camera.show_hour()}>
      "Whole hour"
    </button>
  </div>
}

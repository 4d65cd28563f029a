import icons { Icon }
import ../screen/lanes { Order }
import ../screen/viewport { longest_view, shortest_view }
import ../state/camera
import ../state/cursors
import ../state/lineup
import ../state/player
import ../state/visits { Sight }
import ./icon_button { IconButton }

pub view Toolbar() {
  <div class="toolbar">
    <Play/>
    for sight in Sight.all { <Stepper sight={sight}/> }
    <Zoom/>
    <div class="segmented" role="group" aria-label="Order of the lanes">
      for order in Order.all {
        <button aria-pressed={lineup.order == order} on.click={lineup.sort(order)}>
          {order.label}
        </button>
      }
    </div>
  </div>
}

view Play() {
  <div class="tools">
    <button class="primary play" on.click={player.toggle()}>
      if player.is_playing {
        <Icon name={icons.pause}/>"Pause"
      } else {
        <Icon name={icons.play}/>"Play"
      }
    </button>
    <span class="speed">{describe_speed(player.speed)}</span>
  </div>
}

fn describe_speed(speed: F64) -> Text {
  if speed >= 1.05 { return "{rounded(speed)}× faster" }
  if speed <= 1.0 / 1.05 { return "{rounded(1.0 / speed)}× slower" }
  "real time"
}

fn rounded(factor: F64) -> Text {
  factor.to_fixed(if factor < 10.0 { 1 } else { 0 })
}

view Stepper(sight: Sight) {
  <div class="tools stepper {sight.name}">
    <IconButton
      label="Previous {sight.name}"
      disabled={visits.previous(sight) is none}
      on.click={visits.visit_previous(sight)}
    >
      <Icon name={icons.chevron_left}/>
    </IconButton>
    <span aria-hidden="true">{sight.name}</span>
    <IconButton
      label="Next {sight.name}"
      disabled={visits.next(sight) is none}
      on.click={visits.visit_next(sight)}
    >
      <Icon name={icons.chevron_right}/>
    </IconButton>
  </div>
}

view Zoom() {
  claim never uses cursors.place

  live is_all_shown = camera.goal.length == longest_view

  <div class="tools" role="group" aria-label="Zoom">
    <IconButton label="Zoom out" disabled={@is_all_shown} on.click={player.zoom(1.0 / 3.0)}>
      <Icon name={icons.zoom_out}/>
    </IconButton>
    <IconButton
      label="Zoom in"
      disabled={camera.goal.length == shortest_view}
      on.click={player.zoom(3.0)}
    >
      <Icon name={icons.zoom_in}/>
    </IconButton>
    <button class="ghost" disabled={@is_all_shown} on.click={camera.show_hour()}>
      "Whole hour"
    </button>
  </div>
}

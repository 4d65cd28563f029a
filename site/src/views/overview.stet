// The whole hour in one strip, with a frame round the part that's on the screen.
import ../rules/span { hour, second }
import ../rules/track { Route, track_length }
import ../screen/viewport { Viewport, longest_view }
import ../state/camera
import ../state/cursors
import ../state/lab
import ./areas { PickArea }
import ./guide { Guide }

pub view Overview() {
  // app.stet says why this takes two claims.
  claim never uses cursors.place except [Guide]
  claim never uses Guide

  live points = trace_of(lab.route)

  fn aim(event: PointerEvent) {
    camera.jump(Viewport.centered(longest_view * event.x / event.width, camera.goal.length))
  }

  <PickArea class="overview" on.pick={aim(value)}>
    <svg
      viewBox="0 0 {hour / second} {track_length}"
      preserveAspectRatio="none"
      role="img"
      aria-label="The rat's place through the whole hour"
    >
      <polyline points={@points}/>
    </svg>
    <Frame/>
  </PickArea>
}

view Frame() {
  <div
    class="frame"
    style.left="{100.0 * camera.viewport.from / longest_view}%"
    style.width="{100.0 * camera.viewport.length / longest_view}%"
  ></div>
}

fn trace_of(route: Route) -> Text {
  List.filled_by(hour / second + 1, at => "{at},{track_length - route.at(at * second)}").join(" ")
}

// The whole hour in one strip, with a frame round the part that's on the screen.
import ../rules/press { Press }
import ../rules/span { hour, second }
import ../rules/track { Route, track_length }
import ../rules/viewport { Viewport, longest_view }
import ../state/camera
import ../state/cursors
import ../state/lab

pub view Overview() {
  claim never uses cursors.place

  var press = Press()
  live points = trace_of(lab.route)

  fn aim(event: PointerEvent) {
    camera.jump(Viewport.centered(longest_view * event.x / event.width, camera.goal.length))
  }

  <div
    class="overview"
    on.pointerdown={if @press.start(event) { aim(event) }}
    on.pointermove={if @press.move(event) { aim(event) }}
    on.pointerup={if @press.lift(event) { aim(event) }}
    on.pointercancel={@press.cancel()}
    // A menu that opens keeps the release of the mouse's button to itself.
    on.contextmenu={if not event.touch { @press.cancel() }}
  >
    <svg
      viewBox="0 0 {hour / second} {track_length}"
      preserveAspectRatio="none"
      role="img"
      aria-label="The rat's place through the whole hour"
    >
      <polyline points={@points}/>
    </svg>
    <Frame/>
  </div>
}

view Frame() {
  <div
    class="frame"
    style.left="{100.0 * camera.viewport.from / longest_view}%"
    style.width="{100.0 * camera.viewport.length / longest_view}%"
  ></div>
}

fn trace_of(route: Route) -> Text {
  List.filled_by(hour / second + 1, at => "{at},{track_length - route.at(at * second)}").join(" ")
}

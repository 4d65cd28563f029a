// The plots that share the time axis, and the gestures that move them.
import extra/gestures
import ../rules/press { Press }
import ../rules/ruler
import ../rules/words
import ../state/camera
import ../state/cursors
import ../state/lab
import ../state/lineup
import ../state/player
import ./band { Band }
import ./cell_card { CellCard }
import ./cursor_bar { CursorBar, CursorLines }
import ./guide { Guide }
import ./legend { Legend }
import ./map_sheets { MapSheets }
import ./position { PlaceAxis, PositionPlot }
import ./raster { ChosenLane, Lane, Raster }

pub view Timeline() {
  <div class="timeline">
    <div class="lane-names">
      <span>"{lineup.lanes.size} cells"</span>
      <ChosenLane class="lane-name">"{lineup.chosen + 1}"</ChosenLane>
      for cell in 0..lab.cells.size {
        if lab.hearing.has(cell) { continue }
        <Lane cell={cell} class="lane-mark" role="img" aria-label="Cell {cell + 1} is ignored">
          <i class="cross"></i>
        </Lane>
      }
    </div>
    <PlaceAxis/>
    <CursorBar/>
    <Plots/>
    <TimeAxis/>
    <Legend/>
    <MapSheets/>
    <CellCard/>
  </div>
}

view Plots() {
  // app.stet says why this takes two claims.
  claim never uses cursors.place except [Guide]
  claim never uses Guide

  var pointers = gestures.Pointers.new()
  var taps = gestures.Taps.new()

  // How far down the lanes the latest press was, if it was on them.
  var lane_share: F64? = none

  // The press of a lone pointer, which may be a swipe. A second finger makes it a pinch.
  var lone: Press? = none

  fn press(event: PointerEvent) {
    @pointers.press(event)
    var started = Press()
    started.start(event)
    @lone = if @pointers.count() == 1 { started } else { none }
  }

  fn move(event: PointerEvent) {
    if edit @lone is some(held) and not held.move(event) { return }
    follow(event)
  }

  fn follow(event: PointerEvent) {
    if @pointers.move(event) is some(motion) { camera.follow(motion, event.width) }
  }

  fn lift(event: PointerEvent) {
    pressed = @lane_share.take()
    match @lone.take()?.intent {
      some(:unclear) => follow(event)
      some(:scroll) => @pointers.cancel(event)
      else => {}
    }

    if not @pointers.lift(event) { return }
    player.seek(camera.viewport.time_at(event.x / event.width))
    if pressed is some(share) { lineup.choose_at(share) }
    if @taps.is_double(event) { camera.zoom(5.0, share: event.x / event.width) }
  }

  <div
    class="plots"
    on.pointerdown={if event.button == 0 { press(event) }}
    on.pointermove={move(event)}
    on.pointerup={lift(event)}
    on.pointercancel={
      @pointers.cancel(event)
      @lane_share = none
    }
    on.wheel={turn_wheel(event)}
  >
    <Band/>
    <div class="lanes" on.pointerdown={@lane_share = event.y / event.height}>
      <Raster/>
      <ChosenLane class="lane-glow">""</ChosenLane>
    </div>
    <PositionPlot/>
    <CursorLines/>
    <Playhead/>
  </div>
}

view Playhead() {
  if camera.viewport.shows(player.playhead) {
    <div class="playhead" style.left="{100.0 * camera.viewport.share_of(player.playhead)}%"></div>
  }
}

// A plain turn of the wheel is left to scroll the page.
fn turn_wheel(event: PointerEvent) {
  motion = gestures.wheel(event)
  if motion.scale == 1.0 and motion.dx.abs() <= motion.dy.abs() { return }
  event.prevent_default()
  camera.follow(motion, event.width)
}

view TimeAxis() {
  live span = camera.viewport.span()

  <div
    class="time-axis"
    role="img"
    aria-label="Showing {words.clock(@span.from)} to {words.clock(@span.to)}"
  >
    for tick in ruler.ticks(camera.viewport) {
      <span style.left="{camera.percent(tick.time)}%">{tick.label}</span>
    }
  </div>
}

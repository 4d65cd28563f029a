// The plots that share the time axis, and the gestures that move them.
import extra/gestures
import ../screen/ruler
import ../screen/words
import ../state/camera
import ../state/cursors
import ../state/lab
import ../state/lineup
import ../state/player
import ./areas { PanArea, Tap }
import ./band { Band }
import ./cell_card { CellCard }
import ./cursor_bar { CursorBar, CursorLines }
import ./guide { Guide }
import ./legend { Legend }
import ./map_sheets { MapSheets }
import ./position { PlaceAxis, PositionPlot }
import ./raster { ChosenLane, Lane, Raster }

pub view Timeline() {
  <div class="timeline">
    <div class="lane-names">
      <span>"{lineup.lanes.size} cells"</span>
      <ChosenLane class="lane-name">"{lineup.chosen + 1}"</ChosenLane>
      for cell in 0..lab.cells.size {
        if lab.hearing.has(cell) { continue }
        <Lane cell={cell} class="lane-mark" role="img" aria-label="Cell {cell + 1} is ignored">
          <i class="cross"></i>
        </Lane>
      }
    </div>
    <PlaceAxis/>
    <CursorBar/>
    <Plots/>
    <TimeAxis/>
    <Legend/>
    <MapSheets/>
    <CellCard/>
  </div>
}

view Plots() {
  // app.stet says why this takes two claims.
  claim never uses cursors.place except [Guide]
  claim never uses Guide

  // How far down the lanes the press began, if it was on them.
  var lane_share: F64? = none

  fn release(outcome: Tap?) {
    pressed = @lane_share.take()
    tap = outcome else return
    player.seek(camera.viewport.time_at(tap.share))
    if pressed is some(share) { lineup.choose_at(share) }
    if tap.is_double { camera.zoom(5.0, share: tap.share) }
  }

  <PanArea
    class="plots"
    on.pan={camera.follow(value.motion, value.width)}
    on.release={release(value)}
    on.wheel={turn_wheel(event)}
  >
    <Band/>
    <div class="lanes" on.pointerdown={@lane_share = event.y / event.height}>
      <Raster/>
      <ChosenLane class="lane-glow">""</ChosenLane>
    </div>
    <PositionPlot/>
    <CursorLines/>
    <Playhead/>
  </PanArea>
}

view Playhead() {
  if camera.viewport.shows(player.playhead) {
    <div class="playhead" style.left="{100.0 * camera.viewport.share_of(player.playhead)}%"></div>
  }
}

// A plain turn of the wheel is left to scroll the page.
fn turn_wheel(event: PointerEvent) {
  motion = gestures.wheel(event)
  if motion.scale == 1.0 and motion.dx.abs() <= motion.dy.abs() { return }
  event.prevent_default()
  camera.follow(motion, event.width)
}

view TimeAxis() {
  live span = camera.viewport.span()

  <div
    class="time-axis"
    role="img"
    aria-label="Showing {words.clock(@span.from)} to {words.clock(@span.to)}"
  >
    for tick in ruler.ticks(camera.viewport) {
      <span style.left="{camera.percent(tick.time)}%">{tick.label}</span>
    }
  </div>
}

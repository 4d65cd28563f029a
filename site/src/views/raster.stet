// The lanes, with a tick for each firing.
import browser
import ../rules/recording { CellIndex }
import ../state/camera
import ../state/lab
import ../state/lineup
import ./canvas { Canvas, Sheet, whole_pixels }
import ./hues { color_of_cell }

pub view Raster() {
  <Canvas
    class="raster"
    aria-label="Each cell's firings, in a lane of its own"
    shows={(lab.edition, camera.viewport, lineup.depths, lineup.chosen, lineup.is_spotlit)}
    on.paint={paint_lanes(value)}
  />
}

pub view ChosenLane(children: view(), ...div) {<Lane cell={lineup.chosen} ...>children()</Lane>}

// Marks a cell's lane, in a box that's as tall as all the lanes.
pub view Lane(cell: CellIndex, children: view(), ...div) {
  live lane_percent = 100.0 / F64(lineup.lanes.size)

  if lineup.depths.get(cell) is some(depth) {
    <div style.top="{depth * @lane_percent}%" style.height="{@lane_percent}%" ...>children()</div>
  }
}

fn paint_lanes(sheet: Sheet) {
  (pen, viewport) = (sheet.pen, camera.viewport)
  lane_height = sheet.height / F64(lineup.depths.size)

  // From far out, each firing is thin and faint, so that it takes a crowd of them to stand out.
  strength = (120_000.0 / viewport.length).sqrt().clamp(0.22, 0.9)
  tick_width = whole_pixels(sheet.ratio * if viewport.length < 10_000.0 { 2.0 } else { 1.0 })
  tick_height = whole_pixels(lane_height - sheet.ratio)
  for cell, depth in lineup.depths {
    top = (depth * lane_height).round()
    pen.fill_style = color_of_cell(lab.study.favorites[cell]).text()
    dimming = dimming_of(cell)
    for mark in viewport.marks(lab.cells[cell], sheet.width.to_int_clamped()) {
      pen.global_alpha = dimming * (1.0 - (1.0 - strength).powi(mark.firings))
      pen.fill_rect(F64(mark.column) - (tick_width / 2.0).floor(), top, tick_width, tick_height)
    }
  }
}

// A lane that's both ignored and out of the spotlight is dimmed just once, so it can still be read.
fn dimming_of(cell: CellIndex) -> F64 {
  if lineup.is_spotlit and cell != lineup.chosen { return 0.22 }
  if lab.hearing.has(cell) { 1.0 } else { 0.5 }
}

// The lanes, with a tick for each firing.
import browser
import ../state/camera
import ../state/lab
import ../state/lineup
import ./canvas { Canvas, Sheet }
import ./colors { color_of_cell }

pub view Raster() {
  <Canvas
    class="raster"
    aria-label="Each cell's firings, in a lane of its own"
    shows={(lab.edition, camera.viewport, lineup.depths)}
    on.paint={paint_lanes(value)}
  />
}

fn paint_lanes(sheet: Sheet) {
  (pen, viewport) = (sheet.pen, camera.viewport)
  lane_height = sheet.height / F64(lineup.depths.size)

  // From far out, each firing is thin and faint, so that it takes a crowd of them to stand out.
  strength = (120_000.0 / viewport.length).sqrt().clamp(0.22, 0.9)
  tick_width = (sheet.ratio * if viewport.length < 10_000.0 { 2.0 } else { 1.0 }).round()
  tick_height = (lane_height - sheet.ratio).round()
  for cell, depth in lineup.depths {
    top = (depth * lane_height).round()
    pen.fill_style = color_of_cell(lab.study.favorites[cell]).css()
    for mark in viewport.marks(lab.cells[cell], sheet.width.to_int_clamped()) {
      pen.global_alpha = 1.0 - (1.0 - strength).powi(mark.firings)
      pen.fill_rect(F64(mark.column) - (tick_width / 2.0).floor(), top, tick_width, tick_height)
    }
  }
}

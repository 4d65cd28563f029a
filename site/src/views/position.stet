// The rat's true place over time, on top of the place that's read from its cells.
import browser
import math { tau }
import ../rules/decoder { Reading }
import ../rules/recording { CellIndex }
import ../rules/track { Bin, bin_count, bin_of, gate_opens, gate_place, track_length }
import ../state/camera
import ../state/lab
import ../state/lineup
import ./canvas { Canvas, Sheet, whole_pixels }
import ./hues { color_of_bin, color_of_cell }

// A view that's longer than this has readings thinner than a pixel, so it shows only their best
// bins.
const longest_detailed_view = 200_000.0

const faintest_chance = 0.02

const bin_colors = List.filled_by(bin_count, bin => color_of_bin(bin).text())

pub view PositionPlot() {
  <Canvas
    class="position"
    aria-label={
      if lineup.is_spotlit {
        "The rat's true place as a white line, with a dot where cell {lineup.chosen + 1} fired"
      } else {
        "The rat's true place as a white line, over the place that's read from its cells"
      }
    }
    shows={(lab.edition, camera.viewport, lineup.chosen, lineup.is_spotlit)}
    on.paint={paint_position(value)}
  />
}

pub view PlaceAxis() {
  <div class="place-axis" aria-hidden="true">
    <span>"3 m"</span>
    <span>"2 m"</span>
    <span>"1 m"</span>
    <span>"0"</span>
  </div>
}

fn paint_position(sheet: Sheet) {
  paint_gate(sheet)
  if lineup.is_spotlit {
    paint_route(sheet)
    paint_firings(sheet, lineup.chosen)
  } else {
    for reading in lab.study.readings_in(camera.viewport.span()) { paint_reading(sheet, reading) }
    paint_route(sheet)
  }
}

fn x_of(sheet: Sheet, time: Int) -> F64 { sheet.width * camera.viewport.share_of(F64(time)) }

fn y_of(sheet: Sheet, place: Int) -> F64 { sheet.height * (1.0 - F64(place) / F64(track_length)) }

// Shades the part of the track that's shut off.
fn paint_gate(sheet: Sheet) {
  right = min(x_of(sheet, gate_opens), sheet.width)
  if right <= 0.0 { return }

  pen = sheet.pen
  pen.fill_style = "#141b2d"
  pen.fill_rect(0, 0, right, y_of(sheet, gate_place))
  if right < 110.0 * sheet.ratio { return }

  pen.fill_style = "#8492ad"
  pen.font = "{11.0 * sheet.ratio}px sans-serif"
  pen.fill_text("behind the gate", 8.0 * sheet.ratio, 16.0 * sheet.ratio)
}

fn paint_reading(sheet: Sheet, reading: Reading) {
  if camera.viewport.length > longest_detailed_view {
    paint_bin(sheet, reading, bin_of(reading.best))
    return
  }

  for bin, chance in reading.chances {
    if chance >= faintest_chance { paint_bin(sheet, reading, bin) }
  }
}

// The likelier the bin, the brighter it is.
fn paint_bin(sheet: Sheet, reading: Reading, bin: Bin) {
  left = x_of(sheet, reading.span.from).round()
  width = whole_pixels(x_of(sheet, reading.span.to).round() - left)
  top = y_of(sheet, (bin + 1) * track.bin_length).round()
  height = whole_pixels(y_of(sheet, bin * track.bin_length).round() - top)
  sheet.pen.global_alpha = min(1.0, 3.5 * reading.chances[bin])
  sheet.pen.fill_style = bin_colors[bin]
  sheet.pen.fill_rect(left, top, width, height)
}

fn paint_route(sheet: Sheet) {
  (pen, viewport, route) = (sheet.pen, camera.viewport, lab.route)
  is_detailed = viewport.length <= longest_detailed_view
  pen.global_alpha = if is_detailed { 0.95 } else { 0.45 }
  pen.stroke_style = "white"
  pen.line_width = sheet.ratio * if is_detailed { 1.25 } else { 0.75 }
  pen.line_join = :round
  pen.begin_path()
  for x in 0..=sheet.width.to_int_clamped() {
    pen.line_to(x, y_of(sheet, route.at(viewport.time_at(F64(x) / sheet.width))))
  }

  pen.stroke()
}

// Puts a dot on the rat's path wherever the cell fired.
fn paint_firings(sheet: Sheet, cell: CellIndex) {
  (pen, viewport, route) = (sheet.pen, camera.viewport, lab.route)
  radius = sheet.ratio * if viewport.length <= longest_detailed_view { 3.0 } else { 1.5 }
  pen.global_alpha = 0.75
  pen.fill_style = color_of_cell(lab.study.favorites[cell]).text()
  for time in lab.cells[cell].during(viewport.span()) {
    pen.begin_path()
    x = sheet.width * viewport.share_of_firing(time)
    pen.arc(x, y_of(sheet, route.at(time)), radius, 0, tau)
    pen.fill()
  }
}

// Every cell's map, beside its lane. There's one sheet for each direction.
import browser
import ../rules/favorites { least_rate }
import ../rules/track { Heading, bin_count }
import ../state/lab
import ../state/lineup
import ./canvas { Canvas, Sheet }
import ./hues { color_of_cell }
import ./raster { ChosenLane }

// The color of a place that was visited, where the cell didn't fire.
const silence = "#070b15"

pub view MapSheets() {
  <div class="maps">
    <h2>
      "Where each cell fires"
      if lab.study.maps.is_smoothed { <small class="smoothed">"smoothed"</small> }
      <small><i class="hatched"></i>"unvisited"</small>
    </h2>
    for heading in Heading.all { <h3>"{heading.label} {heading.arrow}"</h3> }
    for heading in Heading.all {
      <div
        class="sheet hatched"
        role="presentation"
        on.click={lineup.choose_at(event.y / event.height)}
      >
        <Canvas
          aria-label="{heading.label} maps"
          shows={(lab.edition, lineup.depths)}
          on.paint={paint_maps(value, heading)}
        />
        <ChosenLane class="chosen">""</ChosenLane>
      </div>
    }
  </div>
}

// Each cell's brightest color stands for its own highest rate, unless it hardly fires at all.
fn paint_maps(sheet: Sheet, heading: Heading) {
  (pen, study) = (sheet.pen, lab.study)
  lane_height = sheet.height / F64(lineup.depths.size)
  bin_width = sheet.width / F64(bin_count)
  for cell, depth in lineup.depths {
    color = color_of_cell(study.favorites[cell]).text()
    top_rate = max(study.maps.top_rate(cell), least_rate)
    top = (depth * lane_height).round()
    height = ((depth + 1.0) * lane_height).round() - top
    for bin, known in study.maps.rates(cell, heading) {
      rate = known else continue
      left = (F64(bin) * bin_width).round()
      width = (F64(bin + 1) * bin_width).round() - left
      pen.global_alpha = 1.0
      pen.fill_style = silence
      pen.fill_rect(left, top, width, height)
      pen.global_alpha = rate / top_rate
      pen.fill_style = color
      pen.fill_rect(left, top, width, height - sheet.ratio.round())
    }
  }
}

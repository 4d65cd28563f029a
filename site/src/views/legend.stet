import ../state/lab
import ../state/lineup
import ./hues { color_of_cell }

pub view Legend() {
  <p class="legend">
    <span><i class="truth"></i>"true place"</span>
    if lineup.is_spotlit {
      <span>
        <i
          class="firing"
          style.background-color="{color_of_cell(lab.study.favorites[lineup.chosen])}"
        ></i>
        "a firing of cell {lineup.chosen + 1}"
      </span>
    } else {
      <span><i class="reading"></i>"place read from the cells"</span>
    }
    <span><i class="sweep"></i>"sweep"</span>
    if not lab.hearing.has_all() { <span><i class="cross"></i>"ignored cell"</span> }
    <span class="hint">"Drag to move. Double-click, pinch or Ctrl-scroll to zoom."</span>
  </p>
}

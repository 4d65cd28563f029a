// The track at the playhead's moment. The drawing is 900 wide, and the floor is at 50.
import ../rules/decoder { Reading }
import ../rules/recording { CellIndex }
import ../rules/track { Heading, bin_count, bin_length, bin_of, heading_of, middle_of }
import ../screen/lamps { row_of }
import ../state/lab
import ../state/lineup
import ../state/player
import ./hues { color_of_bin, color_of_cell }

const floor = 50.0

// The rows of lamps are as far apart as the bins, which leaves room for a phone's larger lamps.
const first_row = 69.0
const row_height = 15.0

fn x_of(place: Int) -> F64 { 900.0 * F64(place) / F64(track.track_length) }

fn y_of_lamp(cell: CellIndex) -> F64 {
  first_row + row_height * F64(row_of(lab.study.favorites, cell))
}

// The drawing grows to hold the lowest lamp. It always has room for two rows, so it seldom has to.
fn height_for_lamps() -> F64 {
  var lowest = first_row + row_height
  for cell in 0..lab.cells.size { lowest = max(lowest, y_of_lamp(cell)) }
  lowest + row_height / 2.0
}

pub view Scene() {
  live height = height_for_lamps()
  live place = lab.route.at(player.now)
  live last_run = lab.study.runs.last_where(run => run.span.from <= player.now)

  <svg class="scene" viewBox="0 0 900 {@height}" role="img" aria-label="The rat on its track">
    if player.reading is some(reading) { <Glow reading={reading}/> }
    <Track is_gate_shut={player.now < track.gate_opens}/>
    if player.reading is some(reading) {
      <Rat
        class="ghost-rat"
        place={reading.place()}
        heading={heading_of(reading.best)}
        style.color="{color_of_bin(bin_of(reading.best))}"
        opacity={min(1.0, 0.15 + 3.0 * reading.certainty())}
      />
    }
    <Rat class="rat" place={@place} heading={@last_run?.heading else :east}/>
    <Lamps/>
  </svg>
}

view Track(is_gate_shut: Bool) {
  for bin in 0..bin_count {
    is_bridge = track.bridge_start <= middle_of(bin) < track.bridge_end
    <rect
      x={x_of(bin * bin_length)}
      y={floor}
      width={x_of(bin_length) + if is_bridge { -3.0 } else { 0.5 }}
      height={if is_bridge { 2 } else { 5 }}
      fill="{color_of_bin(bin)}"
    />
  }

  <text x={x_of(track.bridge_middle)} y="61">"narrow bridge"</text>
  <text x="14" y="44">"west"</text>
  <text x="886" y="44">"east"</text>
  <g transform="translate({x_of(track.gate_place)} {floor})">
    <rect class="gate" class.open={not is_gate_shut} x="-1.5" y="-34" width="3" height="34" rx="1"/>
    if is_gate_shut { <text x="17" y="-24">"gate"</text> }
  </g>
}

// Light rises from each bin by its chance of being the rat's.
view Glow(reading: Reading) {
  <g class="glow">
    for bin, chance in reading.chances key bin {
      if chance < 0.01 { continue }
      height = floor * min(1.0, 1.5 * chance.sqrt())
      <rect
        x={x_of(bin * bin_length)}
        y={floor - height}
        width={x_of(bin_length)}
        height={height}
        fill="{color_of_bin(bin)}"
      />
    }
  </g>
}

view Rat(place: Int, heading: Heading, ...g) {
  live stride = 4.0 * (F64(place) / 16.0).sin()

  <g transform="translate({x_of(place)} {floor}) scale({heading.sign} 1)" ...>
    <path class="tail" d="M-27 -8 C-38 -3 -44 -12 -56 -7"/>
    <path class="legs" d="M-17 -6 l{@stride} 5.5 h4 M2 -6 l{-@stride} 5.5 h3"/>
    <path
      class="body"
      d="M-28 -8 C-28 -24 -8 -26 3 -19 C11 -20 17 -14 23 -9 C18 -5 10 -5 4 -4 C-8 -2 -27 0 -28 -8Z"
    />
    <path class="hood" d="M1 -20 C11 -21 17 -14 23 -9 C18 -5 10 -5 4 -4 C-2 -8 -3 -15 1 -20Z"/>
    <circle class="ear" cx="6" cy="-20" r="4"/>
    <circle class="eye" cx="14" cy="-12.5" r="1.2"/>
    <circle class="nose" cx="23" cy="-9" r="1.5"/>
  </g>
}

// Each cell has a lamp under its favorite place, which is lit if it had a say in the reading. An
// ignored cell's is hollow.
view Lamps() {
  for cell, known in lab.study.favorites key cell {
    favorite = known else continue
    <circle
      class="lamp"
      class.lit={had_a_say(cell)}
      class.hollow={not lab.hearing.has(cell)}
      class.chosen={cell == lineup.chosen}
      cx={x_of(middle_of(favorite.bin()))}
      cy={y_of_lamp(cell)}
      r="3.5"
      style.color="{color_of_cell(favorite)}"
    />
  }
}

fn had_a_say(cell: CellIndex) -> Bool {
  reading = player.reading else return false
  lab.hearing.has(cell) and lab.cells[cell].count(reading.span) > 0
}

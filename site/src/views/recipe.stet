// How the chosen cell's map is worked out: firings, divided by time, make a rate.
import colors { Color }
import ../rules/highlights { busiest_placeless_cell }
import ../rules/tally { Tally }
import ../rules/track { Bin, Heading, bin_count, bin_length }
import ../state/lab
import ../state/lineup
import ./bars { Bars }
import ./hues { color_of_cell, placeless }

var heading = Heading.east

// The bin that the person has picked. Until they do, the sum is shown for the cell's favorite.
var picked: Bin? = none

live favorite = lab.study.favorites[lineup.chosen]
live bin: Bin = @picked else (@favorite?.bin() else track.bin_at(track.bridge_middle))

task follow_chosen_cell {
  restart on lineup.chosen, lab.edition, lab.arrivals

  @picked = none
  if lab.study.favorites.get(lineup.chosen) is some(some(found)) {
    @heading = track.heading_of(found.spot)
  }
}

pub view Recipe() {
  live maps = lab.study.maps
  live firings = along_track(@maps.firings[lineup.chosen], 1.0)
  live seconds = along_track(@maps.time, 1000.0)
  live color = color_of_cell(@favorite)

  <section class="panel recipe" aria-labelledby="recipe-title">
    <header>
      <h2 id="recipe-title">"How cell {lineup.chosen + 1}'s map is made"</h2>
      <div class="segmented" role="group" aria-label="Direction">
        for choice in Heading.all {
          <button aria-pressed={@heading == choice} on.click={@heading = choice}>
            {choice.label}
          </button>
        }
      </div>
    </header>
    <p>
      "The rat creeps over the bridge, so any cell has more time to fire there. Counting firings would "
      "make a false favorite of it. Dividing by the time spent takes that away. "
      if busiest_placeless_cell(lab.study) is some(cell) {
        <button class="link" on.click={lineup.choose(cell)}>
          "See it in a cell with no favorite"
        </button>
      }
    </p>
    <div class="charts">
      <Chart title="Firings" values={@firings} color={@color} places={0}/>
      <b aria-hidden="true">"÷"</b>
      <Chart title="Seconds spent" values={@seconds} color={placeless} places={1}/>
      <b aria-hidden="true">"="</b>
      <Chart
        title="Firings a second"
        values={@maps.rates(lineup.chosen, @heading)}
        color={@color}
        places={1}
      />
    </div>
    <footer>
      <input
        type="range"
        aria-label="Place on the track"
        min="0"
        max={bin_count - 1}
        value={@bin}
        on.input={@picked = value}
      />
      <output>{worked_sum()}</output>
    </footer>
  </section>
}

// A tally's numbers for one direction, in the given unit. Unvisited bins have none.
fn along_track(tally: Tally, unit: F64) -> List<F64?> {
  List.filled_by(bin_count, bin => {
    spot = @heading.spot(bin)
    if lab.study.maps.is_visited(spot) { F64(tally[spot]) / unit } else { none }
  })
}

fn worked_sum() -> Text {
  (maps, spot) = (lab.study.maps, @heading.spot(@bin))
  place = "From {@bin * bin_length / 10} to {(@bin + 1) * bin_length / 10} cm"
  rate = maps.rate(lineup.chosen, spot)
    else return "{place}: not visited in these runs, so it stays blank"
  firings = maps.firings[lineup.chosen][spot].with_noun("firing", "firings")
  seconds = (F64(maps.time[spot]) / 1000.0).to_fixed(2)
  "{place}: {firings} ÷ {seconds} s = {rate.to_fixed(1)} a second"
}

type Decimals = Int where 0 <= it <= 1

view Chart(title: Str, values: List<F64?>, color: Color, places: Decimals) {
  live top = values.filter_map(value => value).max() else 0.0

  fn pick(event: PointerEvent) {
    @picked = (F64(bin_count) * event.x / event.width).floor().to_int_clamped(0, bin_count - 1)
  }

  <figure>
    <figcaption><span>{title}</span><small>"up to {@top.to_fixed(places)}"</small></figcaption>
    <div class="chart" on.pointerdown={pick(event)} on.pointermove={pick(event)}>
      <Bars values={values} top={@top} color={color} label="{title}, along the track"/>
      <div class="picked" style.left="{100.0 * F64(@bin) / F64(bin_count)}%"></div>
    </div>
    <div class="scale" aria-hidden="true">
      <span>"0"</span>
      <span class="bridge" style.left="{100 * track.bridge_middle / track.track_length}%">
        "bridge"
      </span>
      <span>"3 m"</span>
    </div>
  </figure>
}

// How the chosen cell's map is worked out: firings, divided by time, make a rate.
import colors { Color }
import icons { Icon }
import ../rules/track { Bin, Heading, bin_count, bin_length, bins_around }
import ../screen/highlights { busiest_placeless_cell }
import ../state/lab
import ../state/lineup
import ./areas { PickArea }
import ./bars { Bars }
import ./hues { color_of_cell, placeless }
import ./sliders { Slider }

var heading = Heading.east

// The bin that the person has picked. Until they do, the sum is shown for the cell's favorite.
var picked: Bin? = none

live favorite = lab.study.favorites[lineup.chosen]
live bin: Bin = @picked else (@favorite?.bin() else track.bin_at(track.bridge_middle))

// Smoothing and ignoring cells move no favorite, so they leave what's picked alone.
task follow_chosen_cell {
  restart on lineup.chosen, lab.study.maps.runs, lab.arrivals

  @picked = none
  if lab.study.favorites.get(lineup.chosen) is some(some(found)) {
    @heading = track.heading_of(found.spot)
  }
}

pub view Recipe() {
  live maps = lab.study.maps
  live counts = List.filled_by(bin_count, bin => @maps.counts(lineup.chosen, @heading.spot(bin)))
  live firings = @counts.map(known => known.map(pool => F64(pool.firings)))
  live seconds = @counts.map(known => known.map(pool => F64(pool.time) / 1000.0))
  live color = color_of_cell(@favorite)

  <section class="panel recipe" aria-labelledby="recipe-title">
    <header>
      <h2 id="recipe-title">"How cell {lineup.chosen + 1}'s map is made"</h2>
      <div class="segmented" role="group" aria-label="Direction">
        for choice in Heading.all {
          <button aria-pressed={@heading == choice} on.click={@heading = choice}>
            {choice.label}
          </button>
        }
      </div>
    </header>
    <p>
      "The rat creeps over the bridge, so any cell has more time to fire there. Counting firings would "
      "make a false favorite of it. Dividing by the time spent takes that away. "
      if busiest_placeless_cell(lab.study) is some(cell) {
        <button class="link" on.click={lineup.choose(cell)}>
          "See it in a cell with no favorite"
        </button>
      }
    </p>
    <div class="charts">
      <Chart title="Firings" values={@firings} color={@color} places={0}/>
      <b aria-hidden="true">"÷"</b>
      <Chart title="Seconds spent" values={@seconds} color={placeless} places={1}/>
      <b aria-hidden="true">"="</b>
      <Chart
        title="Firings a second"
        values={@maps.rates(lineup.chosen, @heading)}
        color={@color}
        places={1}
      />
    </div>
    <footer>
      <Slider
        class="place"
        aria-label="Place on the track"
        max={bin_count - 1}
        chosen={@bin}
        on.slide={@picked = Bin.of(value)}
      />
      <button
        class="small smooth"
        aria-pressed={lab.wanted_choices.is_smoothed}
        disabled={lab.is_awaiting_rat}
        on.click={lab.toggle_smoothing()}
      >
        <Icon name={icons.spline}/>"Smooth"
      </button>
      <output>{worked_sum()}</output>
    </footer>
  </section>
}

fn worked_sum() -> Text {
  (maps, place) = (lab.study.maps, "From {extent(@bin, @bin)}")
  counts = maps.counts(lineup.chosen, @heading.spot(@bin))
    else return "{place}: not visited in these runs, so it stays blank"
  (first, last) = bins_around(@bin)
  smoothing = if maps.is_smoothed { ", smoothed over {extent(first, last)}" } else { "" }
  firings = counts.firings.with_noun("firing", "firings")
  seconds = (F64(counts.time) / 1000.0).to_fixed(2)
  "{place}{smoothing}: {firings} ÷ {seconds} s = {counts.rate().to_fixed(1)} a second"
}

fn extent(first: Bin, last: Bin) -> Text {
  "{first * bin_length / 10} to {(last + 1) * bin_length / 10} cm"
}

type Decimals = Int where 0 <= it <= 1

view Chart(title: Str, values: List<F64?>, color: Color, places: Decimals) {
  live top = values.filter_map(value => value).max() else 0.0

  fn pick(event: PointerEvent) {
    @picked = (F64(bin_count) * event.x / event.width).floor().to_int_clamped(0, bin_count - 1)
  }

  <figure>
    <figcaption><span>{title}</span><small>"up to {@top.to_fixed(places)}"</small></figcaption>
    <PickArea class="chart" on.pick={pick(value)}>
      <Bars values={values} top={@top} color={color} label="{title}, along the track"/>
      <div class="picked" style.left="{100.0 * F64(@bin) / F64(bin_count)}%"></div>
    </PickArea>
    <div class="scale" aria-hidden="true">
      <span>"0"</span>
      <span class="bridge" style.left="{100 * track.bridge_middle / track.track_length}%">
        "bridge"
      </span>
      <span>"3 m"</span>
    </div>
  </figure>
}

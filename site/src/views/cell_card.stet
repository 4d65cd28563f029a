// The chosen cell, with its own rows of the maps drawn as bars.
import icons { Icon }
import ../rules/favorites { Favorite, enough_runs }
import ../rules/track { Heading, middle_of }
import ../screen/words
import ../state/lab
import ../state/lineup
import ./bars { Bars }
import ./hues { color_of_cell }
import ./icon_button { IconButton }

pub view CellCard() {
  live favorite = lab.study.favorites[lineup.chosen]
  live top_rate = lab.study.maps.top_rate(lineup.chosen)

  <div class="cell" role="group" aria-label="The chosen cell">
    <header>
      <h2>"Cell {lineup.chosen + 1}"</h2>
      <button
        class="ghost small"
        aria-pressed={lineup.is_spotlit}
        on.click={lineup.set_spotlight(not lineup.is_spotlit)}
      >
        <Icon name={icons.flashlight}/>"Spotlight"
      </button>
      <IconButton label="Cell above" on.click={lineup.choose_next(-1)}>
        <Icon name={icons.chevron_up}/>
      </IconButton>
      <IconButton label="Cell below" on.click={lineup.choose_next(1)}>
        <Icon name={icons.chevron_down}/>
      </IconButton>
    </header>
    <p>
      {describe(@favorite)}<br/>
      if @favorite is not none and lab.study.maps.runs.size < enough_runs {
        <span class="doubt">"From so few runs, this may be chance."</span><br/>
      }
      "Up to {@top_rate.to_fixed(1)} firings a second"
    </p>
    <button
      class="ghost small ignore"
      aria-pressed={not lab.wanted_hearing.has(lineup.chosen)}
      disabled={lab.is_awaiting_rat}
      on.click={lab.toggle_cell(lineup.chosen)}
    >
      <Icon name={icons.ear_off}/>"Ignore"
    </button>
    for heading in Heading.all {
      <Bars
        values={lab.study.maps.rates(lineup.chosen, heading)}
        top={@top_rate}
        color={color_of_cell(@favorite)}
        label="{heading.label} rates of the chosen cell"
      />
    }
    for heading in Heading.all {
      <div class="ends" aria-hidden="true">
        <span>"0"</span><span>{heading.arrow}</span><span>"3 m"</span>
      </div>
    }
  </div>
}

fn describe(favorite: Favorite?) -> Text {
  found = favorite else return "No favorite place"
  "Favorite place: {words.centimeters(middle_of(found.bin()))}, {found.direction.label.lower_ascii()}"
}

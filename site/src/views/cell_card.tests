import test_tabs { BrowserTab, css }
import ../browsing {
  card_says, chosen_cell, click_time, cursors_of, first_session, is_color, open_page, screen_of,
  set_cursors, settle, shown,
}
import ../rules/choices { Choices }
import ../rules/study { Study }

with test_tabs

test "the card gives the cell's favorite place, and a bar for each bin that was visited" {
  set_time_limit(120s)
  study = Study(first_session().recording, Choices {})
  tab = open_page()
  cell = chosen_cell(tab)

  favorite = study.favorites[cell] else panic("the tour starts at a place cell")
  direction = favorite.direction.label.lower_ascii()
  expect card_says(tab, "Favorite place: {favorite.bin() * 5 + 3} cm, {direction}")
  for heading in Heading.all {
    chart = "svg[aria-label^='{heading.label} rates']"
    rates = study.maps.rates(cell, heading)
    expect tab.count(css("{chart} .known")) == rates.count(rate => rate is not none)
    height = tab.attribute(css("{chart} .bar[x='{favorite.bin()}']"), "height")?.to_float()
    expect height == rates[favorite.bin()].map(rate => 100.0 * rate / study.maps.top_rate(cell))
  }
}

test "the spotlight puts the cell's firings on the rat's path" {
  set_time_limit(120s)
  recording = first_session().recording
  tab = open_page()
  cell = chosen_cell(tab)
  tab.click("Spotlight")

  screen = screen_of(tab)
  time = recording.cells[cell].during(screen.span)[0]
  y = tab.bounding_box(css(".position")).height * (1.0 - F64(recording.route.at(time)) / 3000.0)
  dots = [-2.0, 1.6].map(off => tab.color_at(css(".position"), screen.x(F64(time)), y + off))
  color = color_of_cell(Study(recording, Choices {}).favorites[cell])
  expect dots.any(dot => is_color(dot, color))
}

test "close up, each firing's tick and dot are midway between the cursors that count it" {
  set_time_limit(120s)
  recording = first_session().recording
  favorites = Study(recording, Choices {}).favorites
  tab = open_page()
  cell = chosen_cell(tab)
  color = color_of_cell(favorites[cell])
  moment = recording.cells[cell].during(cursors_of(tab))[8]
  tab.click("Spotlight")
  while tab.is_enabled("Zoom in") {
    click_time(tab, moment)
    tab.click("Zoom in")
    settle()
  }

  (plot, lanes) = (tab.bounding_box(css(".position")), tab.bounding_box(css(".raster")))
  lane = tab.bounding_box(css(".lane-glow"))
  for _ in 0..2 {
    times = recording.cells[cell].during(shown(tab))
    expect times.has(moment)
    for time in times {
      set_cursors(tab, words.clock(time), words.clock(time + 1))
      x = tab.bounding_boxes(css(".plots .line")).sum(line => line.x + 0.5 - plot.x) / 2.0
      expect is_color(tab.color_at(css(".raster"), x, lane.y + lane.height / 2.0 - lanes.y), color)

      // The rat's white line runs through the dot, so this looks just above it, to either side.
      y = plot.height * (1.0 - F64(recording.route.at(time)) / 3000.0) - 2.0
      expect [-1.0, 1.0].all(side => tab.color_at(css(".position"), x + side, y).a > 100)
    }

    tab.click("Zoom out")
    settle()
  }
}

const doubt = "From so few runs, this may be chance."

fn choose_runs(tab: BrowserTab, first: Int, last: Int) {
  tab.click("Everything")
  tab.type("First run", "{first}")
  tab.type("Last run", "{last}")
  settle()
}

test "a favorite from fewer than ten runs is said to be perhaps chance" {
  set_time_limit(120s)
  tab = open_page()
  tab.click("Just the first run")
  settle()
  tab.click("Cell 2")
  expect card_says(tab, "Favorite place: 188 cm, direction unknown") and card_says(tab, doubt)
  tab.click("Cell 5")
  expect card_says(tab, "No favorite place") and not card_says(tab, doubt)

  tab.click("Cell 7")
  choose_runs(tab, 1, 9)
  expect card_says(tab, "Favorite place: 163 cm") and card_says(tab, doubt)
  choose_runs(tab, 1, 10)
  expect card_says(tab, "Favorite place: 163 cm") and not card_says(tab, doubt)
  choose_runs(tab, 100, 108)
  expect card_says(tab, doubt)
}

test "every cell's card has the doubt just when it has a favorite from fewer than ten runs" {
  set_time_limit(300s)
  session = first_session()
  (first, last) = each((1, 1), (198, 206), (197, 206))
  favorites = Study(session.recording, Choices { first_run: first, last_run: last }).favorites
  tab = open_page()
  choose_runs(tab, first, last)
  for _ in 0..40 {
    tab.press("j")
    cell = chosen_cell(tab)
    has_doubt = card_says(tab, doubt)
    expect (cell, has_doubt) == (cell, favorites[cell] is not none and last - first < 9)

    // In these runs, the card is never sure of a place that wasn't invented.
    if session.cells[cell].field is none { expect has_doubt or card_says(tab, "No favorite place") }
  }
}

test "the doubt goes by the maps on show, and fits on the card" {
  set_time_limit(120s)
  tab = open_page()
  tab.click("Just the first run")
  expect not card_says(tab, doubt)
  settle()
  for width in [320, 390, 830, 1440] {
    tab.resize(width, 800)
    (card, words) = (tab.bounding_box(css(".cell")), tab.bounding_box(css(".cell .doubt")))
    expect words.x + words.width <= card.x + card.width
    expect not tab.bounding_boxes(css(".cell :is(button, .bars)")).any(box => box.overlaps(words))
    expect tab.bounding_boxes(css(".cell .bars")).all(chart => chart.height >= 40.0)
  }

  tab.click("Everything")
  expect card_says(tab, doubt)
  settle()
  expect not card_says(tab, doubt)
}

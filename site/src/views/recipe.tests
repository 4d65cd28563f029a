import test_tabs { BrowserTab, css }
import ../browsing { chosen_cell, first_session, open_page }
import ../rules/runs { find_runs }

with test_tabs

// Works the sum out from the recording itself, a frame and a firing at a time.
fn sum_by_hand(cell: Int, heading: Heading, bin: Int) -> Text {
  recording = first_session().recording
  places = recording.route.places
  var frames = 0, firings = 0
  for run in find_runs(recording.route).filter(run => run.heading == heading) {
    frames += places[run.span.from / 20..run.span.to / 20].count(place => place / 50 == bin)
    firings += recording.cells[cell].times.count(time => {
      run.span.has(time) and places[time / 20] / 50 == bin
    })
  }

  seconds = F64(frames) / 50.0
  "{firings} firings ÷ {seconds.to_fixed(2)} s = {(F64(firings) / seconds).to_fixed(1)} a second"
}

fn bar_height(tab: BrowserTab, title: Str, bin: Int) -> F64 {
  tab.attribute(css("svg[aria-label='{title}, along the track'] .bar[x='{bin}']"), "height")
      ?.to_float()
    else panic("a bar has a height")
}

test "the sum that's shown is the one that the recording gives, in each direction" {
  set_time_limit(120s)
  tab = open_page()
  cell = chosen_cell(tab)
  tab.type("Place on the track", "33")
  for heading in Heading.all {
    tab.click(heading.label)
    expect tab.texts(css(".recipe output"))
      == ["From 165 to 170 cm: {sum_by_hand(cell, heading, 33)}"]
  }

  tab.type("Place on the track", "0")
  expect tab.texts(css(".recipe output"))
    == ["From 0 to 5 cm: not visited in these runs, so it stays blank"]
}

test "a cell with no favorite fires most on the bridge, and its rate is no higher there" {
  set_time_limit(120s)
  tab = open_page()
  tab.click("See it in a cell with no favorite")
  expect tab.has_text(css(".cell p"), "No favorite place")

  (bridge, elsewhere) = ([23, 24, 25, 26], [12, 13, 14, 15])
  ratios = ["Firings", "Seconds spent", "Firings a second"].map(title => {
    bridge.sum(bin => bar_height(tab, title, bin))
      / elsewhere.sum(bin => bar_height(tab, title, bin))
  })

  expect ratios[0] > 2.0 and ratios[1] > 2.0 and 0.6 < ratios[2] < 1.4
}

import test_tabs { BrowserTab, css }
import ../browsing {
  card_says, chosen_cell, click_and_settle, first_session, heard_box, is_pressed, open_page, settle,
  sum_of, warns,
}
import ../rules/runs { find_runs }

with test_tabs

// Works the sum out from the recording itself, a frame and a firing at a time.
fn sum_by_hand(cell: Int, heading: Heading, bin: Int) -> Text {
  recording = first_session().recording
  places = recording.route.places
  var frames = 0, firings = 0
  for run in find_runs(recording.route).filter(run => run.heading == heading) {
    frames += places[run.span.from / 20..run.span.to / 20].count(place => place / 50 == bin)
    firings += recording.cells[cell].times.count(time => {
      run.span.has(time) and places[time / 20] / 50 == bin
    })
  }

  seconds = F64(frames) / 50.0
  "{firings} firings ÷ {seconds.to_fixed(2)} s = {(F64(firings) / seconds).to_fixed(1)} a second"
}

fn bar_height(tab: BrowserTab, title: Str, bin: Int) -> F64 {
  tab.attribute(css("svg[aria-label='{title}, along the track'] .bar[x='{bin}']"), "height")
      ?.to_float()
    else panic("a bar has a height")
}

test "the sum that's shown is the one that the recording gives, in each direction" {
  set_time_limit(120s)
  tab = open_page()
  cell = chosen_cell(tab)
  tab.type("Place on the track", "33")
  for heading in Heading.all {
    tab.click(heading.label)
    expect sum_of(tab) == "From 165 to 170 cm: {sum_by_hand(cell, heading, 33)}"
  }

  tab.type("Place on the track", "0")
  expect sum_of(tab) == "From 0 to 5 cm: not visited in these runs, so it stays blank"
}

test "a cell with no favorite fires most on the bridge, and its rate is no higher there" {
  set_time_limit(120s)
  tab = open_page()
  tab.click("See it in a cell with no favorite")
  expect card_says(tab, "No favorite place")

  (bridge, elsewhere) = ([23, 24, 25, 26], [12, 13, 14, 15])
  ratios = ["Firings", "Seconds spent", "Firings a second"].map(title => {
    bridge.sum(bin => bar_height(tab, title, bin))
      / elsewhere.sum(bin => bar_height(tab, title, bin))
  })

  expect ratios[0] > 2.0 and ratios[1] > 2.0 and 0.6 < ratios[2] < 1.4
}

test "the place and direction stay through smoothing and ignoring, but not for other runs" {
  set_time_limit(300s)
  tab = open_page()
  tab.click("Eastward")
  tab.type("Place on the track", "35")
  expect sum_of(tab) == "From 175 to 180 cm: 99 firings ÷ 8.70 s = 11.4 a second"
  click_and_settle(tab, "Smooth")
  sum = "From 175 to 180 cm, smoothed over 170 to 185 cm: 288 firings ÷ 25.78 s = 11.2 a second"
  expect is_pressed(tab, "Eastward") and sum_of(tab) == sum

  tab.press("i")
  settle()
  expect warns(tab) and is_pressed(tab, "Eastward") and sum_of(tab) == sum
  for control in [heard_box(7), "Ignore its cells", "Everything", "Ignore", "Use everything"] {
    click_and_settle(tab, control)
    expect is_pressed(tab, "Eastward") and sum_of(tab) == sum
  }

  tab.type("Last run", "205")
  settle()
  expect is_pressed(tab, "Westward") and tab.value("Place on the track") == "32"
}

const charts = ["Firings", "Seconds spent", "Firings a second"].map(title => {
  css("svg[aria-label='{title}, along the track']")
})

// A chart's drawing has a unit for each bin, and is 100 high.
fn point_at_bar(tab: BrowserTab, chart: Str, bin: Int) { tab.point_at(chart, F64(bin) + 0.5, 50.0) }

fn pass_over_charts(tab: BrowserTab) {
  for chart in charts {
    for bin in [5, 25, 57] { point_at_bar(tab, chart, bin) }
  }
}

test "the picked place stays as the mouse crosses the charts to the other direction" {
  set_time_limit(120s)
  tab = open_page()
  tab.click("Eastward")
  tab.type("Place on the track", "35")
  pass_over_charts(tab)
  tab.hover("Westward")
  expect sum_of(tab) == "From 175 to 180 cm: 99 firings ÷ 8.70 s = 11.4 a second"
  tab.click("Westward")
  expect sum_of(tab) == "From 175 to 180 cm: 67 firings ÷ 8.52 s = 7.9 a second"
}

test "the mouse picks a place on each chart just while its button is down" {
  set_time_limit(120s)
  tab = open_page()
  tab.click("Eastward")
  for chart in charts {
    point_at_bar(tab, chart, 25)
    tab.pointer_down()
    expect sum_of(tab).starts_with("From 125 to 130 cm: 3 firings ÷ 27.26 s")
    point_at_bar(tab, chart, 28)
    tab.pointer_up()
    dropped = sum_of(tab)
    expect dropped.starts_with("From 140 to 145 cm: 27 firings ÷ 10.30 s")

    pass_over_charts(tab)
    tab.hover("Smooth")
    expect sum_of(tab) == dropped
  }
}

test "a press that opens the browser's menu doesn't go on picking" {
  set_time_limit(120s)
  tab = open_page()
  point_at_bar(tab, charts[0], 25)
  tab.pointer_down()
  tab.fire_event(css(".charts figure:first-child .chart"), "contextmenu")
  pass_over_charts(tab)
  expect sum_of(tab).starts_with("From 125 to 130 cm")
}

test "another cell sends the pick to its favorite, and one with none keeps the direction" {
  set_time_limit(120s)
  tab = open_page()
  tab.click("Eastward")
  tab.type("Place on the track", "35")
  for (cell, direction, sum) in [
    ("Cell 1", "Westward", "From 45 to 50 cm: 201 firings ÷ 8.80 s = 22.8 a second"),
    ("Cell 2", "Westward", "From 125 to 130 cm: 151 firings ÷ 26.58 s = 5.7 a second"),
    ("Cell 3", "Eastward", "From 245 to 250 cm: 145 firings ÷ 6.00 s = 24.2 a second"),
  ] {
    tab.click(cell)
    expect is_pressed(tab, direction) and sum_of(tab) == sum
  }
}

test "the right button picks no place on a chart" {
  set_time_limit(120s)
  tab = open_page()
  point_at_bar(tab, charts[0], 10)
  tab.right_click(charts[0])
  expect sum_of(tab).starts_with("From 160 to 165 cm")
}

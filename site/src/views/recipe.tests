import test_tabs { BrowserTab, css, role, wait }
import ../browsing {
  card_says, chosen_cell, count_shown, first_session, heard_box, is_pressed, lines_of, middle_cells,
  open_page, score, settle, sum_of, unticked, warns,
}
import ../rules/runs { find_runs }

with test_tabs

// Works the sum out from the recording itself, a frame and a firing at a time.
fn sum_by_hand(cell: Int, heading: Heading, bin: Int) -> Text {
  recording = first_session().recording
  places = recording.route.places
  var frames = 0, firings = 0
  for run in find_runs(recording.route).filter(run => run.heading == heading) {
    frames += places[run.span.from / 20..run.span.to / 20].count(place => place / 50 == bin)
    firings += recording.cells[cell].times.count(time => {
      run.span.has(time) and places[time / 20] / 50 == bin
    })
  }

  seconds = F64(frames) / 50.0
  "{firings} firings ÷ {seconds.to_fixed(2)} s = {(F64(firings) / seconds).to_fixed(1)} a second"
}

fn bar_height(tab: BrowserTab, title: Str, bin: Int) -> F64 {
  tab.attribute(css("svg[aria-label='{title}, along the track'] .bar[x='{bin}']"), "height")
      ?.to_float()
    else panic("a bar has a height")
}

test "the sum that's shown is the one that the recording gives, in each direction" {
  set_time_limit(120s)
  tab = open_page()
  cell = chosen_cell(tab)
  tab.type("Place on the track", "33")
  for heading in Heading.all {
    tab.click(heading.label)
    expect sum_of(tab) == "From 165 to 170 cm: {sum_by_hand(cell, heading, 33)}"
  }

  tab.type("Place on the track", "0")
  expect sum_of(tab) == "From 0 to 5 cm: not visited in these runs, so it stays blank"
}

test "a cell with no favorite fires most on the bridge, and its rate is no higher there" {
  set_time_limit(120s)
  tab = open_page()
  tab.click("See it in a cell with no favorite")
  expect card_says(tab, "No favorite place")

  (bridge, elsewhere) = ([23, 24, 25, 26], [12, 13, 14, 15])
  ratios = ["Firings", "Seconds spent", "Firings a second"].map(title => {
    bridge.sum(bin => bar_height(tab, title, bin))
      / elsewhere.sum(bin => bar_height(tab, title, bin))
  })

  expect ratios[0] > 2.0 and ratios[1] > 2.0 and 0.6 < ratios[2] < 1.4
}

fn says_smoothed(tab: BrowserTab) -> Bool { tab.has_text(css(".maps h2"), "smoothed") }

fn click_and_settle(tab: BrowserTab, control: Str) {
  tab.click(control)
  settle()
}

const plain_sum = "From 160 to 165 cm: 259 firings ÷ 8.78 s = 29.5 a second"

const smoothed_sum =
  "From 160 to 165 cm, smoothed over 155 to 170 cm: 736 firings ÷ 26.22 s = 28.1 a second"

test "Smooth changes the sum, the card and the notebook, and a second press puts all back" {
  set_time_limit(120s)
  tab = open_page()
  fresh = tab.screen()
  expect sum_of(tab) == plain_sum and is_pressed(tab, "Westward") and not is_pressed(tab, "Smooth")

  // The button changes at once, but the words wait for the maps.
  tab.click("Smooth")
  expect is_pressed(tab, "Smooth") and not says_smoothed(tab) and sum_of(tab) == plain_sum
  settle()
  expect is_pressed(tab, "Smooth") and says_smoothed(tab) and sum_of(tab) == smoothed_sum
  expect card_says(tab, "Favorite place: 163 cm, both ways")
  expect card_says(tab, "Up to 28.1 firings a second")
  expect tab.texts(css(".notebook tbody tr:has(.row-link)"))[6].contains("28.1/s")
  expect score(tab)[..2] == ["3 cm", "100%"] and not warns(tab)

  click_and_settle(tab, "Smooth")
  expect sum_of(tab) == plain_sum and score(tab) == ["3 cm", "100%", "191"]
  expect tab.screen() == fresh
}

test "where the rat slows for the bridge, a smoothed rate still allows for the time" {
  set_time_limit(120s)
  tab = open_page()
  tab.click("Cell 2")
  expect card_says(tab, "No favorite place") and card_says(tab, "Up to 7.8 firings")
  click_and_settle(tab, "Smooth")
  tab.click("Eastward")
  tab.type("Place on the track", "21")
  expect sum_of(tab)
    == "From 105 to 110 cm, smoothed over 100 to 115 cm: 198 firings ÷ 34.02 s = 5.8 a second"
  expect card_says(tab, "No favorite place") and card_says(tab, "Up to 6.6 firings")
}

test "Smooth and Ignore its cells both count, however soon one follows the other" {
  set_time_limit(300s)
  tab = open_page()
  (first, second, gap) = each<(Text, Text, Duration)>(
    ("Smooth", "Ignore its cells", 0ms),
    ("Smooth", "Ignore its cells", 151ms),
    ("Ignore its cells", "Smooth", 0ms),
  )

  always(
    () => count_shown(tab) == "573",
    () => {
      tab.click(first)
      if gap > 0ms { wait(gap) }
      click_and_settle(tab, second)
    },
  )

  expect unticked(tab) == middle_cells and says_smoothed(tab)
  expect score(tab)[0] == "14 cm"
  expect lines_of(tab)[0] == "In the stretch: 25 cm average miss, 99% read"
}

test "the presets, the sliders, the tour and Use everything leave smoothing on" {
  set_time_limit(300s)
  tab = open_page()
  tab.click("Smooth")
  click_and_settle(tab, "Just the first run")
  expect is_pressed(tab, "Smooth") and card_says(tab, "Up to 23.1 firings a second") and warns(tab)
  click_and_settle(tab, "Use everything")
  expect is_pressed(tab, "Smooth") and card_says(tab, "Up to 28.1 firings a second")
  expect not warns(tab)

  for preset in ["Everything", "Before the gate opened"] { tab.click(preset) }
  for slider in ["First run", "Last run", "Cells to listen to"] { tab.type(slider, "20") }
  for stop in ["Unsorted", "One cell", "Reading back", "A sweep", "The hour", "A lap"] {
    tab.click(role(:tab, stop))
  }

  settle()
  expect tab.is_visible("Read with 20 cells' maps from 1 run.")
  expect is_pressed(tab, "Smooth") and says_smoothed(tab)
}

test "Smooth waits for a new rat, which starts unsmoothed" {
  set_time_limit(300s)
  tab = open_page()
  tab.click("Smooth")
  if each(false, true) { settle() }
  tab.click("Another rat")
  expect tab.is_disabled("Smooth")
  always(
    () => tab.is_enabled("Smooth") == tab.has_text(css(".masthead"), "Solveig"),
    () => settle(),
  )

  expect tab.is_enabled("Smooth") and not is_pressed(tab, "Smooth") and not says_smoothed(tab)
}

test "Smooth works by keyboard, on a phone's screen" {
  set_time_limit(120s)
  tab = open_page()
  tab.resize(390, 800)
  tab.focus("Place on the track")
  for key in ["tab", "enter"] { tab.press(key) }
  settle()
  expect sum_of(tab) == smoothed_sum and not tab.overflows_horizontally(css("html"))
  for target in ["Smooth", css(".recipe output"), css(".smoothed")] {
    box = tab.bounding_box(target)
    expect box.x >= 0.0 and box.x + box.width <= 390.0
  }

  tab.press("space")
  settle()
  expect sum_of(tab) == plain_sum and tab.is_focused("Smooth")
}

test "the place and direction stay through smoothing and ignoring, but not for other runs" {
  set_time_limit(300s)
  tab = open_page()
  tab.click("Eastward")
  tab.type("Place on the track", "35")
  expect sum_of(tab) == "From 175 to 180 cm: 99 firings ÷ 8.70 s = 11.4 a second"
  click_and_settle(tab, "Smooth")
  sum = "From 175 to 180 cm, smoothed over 170 to 185 cm: 288 firings ÷ 25.78 s = 11.2 a second"
  expect is_pressed(tab, "Eastward") and sum_of(tab) == sum

  tab.press("i")
  settle()
  expect warns(tab) and is_pressed(tab, "Eastward") and sum_of(tab) == sum
  for control in [heard_box(7), "Ignore its cells", "Everything", "Ignore", "Use everything"] {
    click_and_settle(tab, control)
    expect is_pressed(tab, "Eastward") and sum_of(tab) == sum
  }

  tab.type("Last run", "205")
  settle()
  expect is_pressed(tab, "Westward") and tab.value("Place on the track") == "32"
}

test "after one run, smoothing fills the hole in cell 7's peak" {
  set_time_limit(120s)
  tab = open_page()
  click_and_settle(tab, "Just the first run")
  tab.click("Eastward")
  tab.type("Place on the track", "34")
  expect sum_of(tab) == "From 170 to 175 cm: 0 firings ÷ 0.08 s = 0.0 a second"
  expect score(tab)[0] == "29 cm" and lines_of(tab)[0].starts_with("In the stretch: 9 cm")

  click_and_settle(tab, "Smooth")
  expect sum_of(tab)
    == "From 170 to 175 cm, smoothed over 165 to 180 cm: 4 firings ÷ 0.26 s = 15.4 a second"
  expect score(tab)[0] == "27 cm"
  expect lines_of(tab)[0] == "In the stretch: 6 cm average miss, 99% read"
}

// The firings and the hundredths of a second in the sum for a bin, unless that's blank.
fn terms_at(tab: BrowserTab, bin: Int) -> (Int, Int)? {
  tab.type("Place on the track", "{bin}")
  (_, some(sum)) = sum_of(tab).cut(':') else panic("a sum follows its place")
  [firings, _, "÷", seconds, ..] = sum.words().list() else return none
  (try firings.replace(",", "").to_int(), try seconds.replace(".", "").to_int())
}

// Whether a chart has a bar for just these values, and each is its share of the highest.
fn draws(tab: BrowserTab, label: Str, values: [F64?]) -> Bool {
  top = values.filter_map(value => value).max() else panic("some bin was visited")
  List.filled_by(60, bin => bin).all(bin => {
    bar = css("svg[aria-label='{label}'] .bar[x='{bin}']")
    value = values[bin] else return tab.count(bar) == 0
    tab.attribute(bar, "height")?.to_float() is some(height)
      and height.is_near(100.0 * value / top, 1e-6)
  })
}

test "each smoothed sum comes from three plain ones, and is what the charts and the card draw" {
  set_time_limit(300s)
  tab = open_page()
  click_and_settle(tab, "Just the first run")

  // This cell fires all along the run, and so beside the places that the run never reached.
  tab.click("Cell 5")
  tab.click("Eastward")
  plain = List.filled_by(60, bin => terms_at(tab, bin))
  expect plain[2] is none and plain[3] is not none and plain[45] is none

  click_and_settle(tab, "Smooth")
  var firings = List<F64?>.filled(60, none), seconds = copy firings, rates = copy firings
  for bin, own in plain {
    if own is none {
      expect terms_at(tab, bin) is none
      continue
    }

    near = plain[bin - 1..bin + 2].filter_map(terms => terms)
    (count, hundredths) = (near.sum(terms => terms.0), near.sum(terms => terms.1))
    rate = 100.0 * F64(count) / F64(hundredths)
    expect terms_at(tab, bin) == (count, hundredths)
    expect sum_of(tab).ends_with("= {rate.to_fixed(1)} a second")
    firings[bin] = F64(count)
    seconds[bin] = F64(hundredths) / 100.0
    rates[bin] = rate
  }

  expect draws(tab, "Firings, along the track", firings)
  expect draws(tab, "Seconds spent, along the track", seconds)
  expect draws(tab, "Firings a second, along the track", rates)
  expect draws(tab, "Eastward rates of the chosen cell", rates)
}

test "the help explains smoothing, and the cells that have no lamp" {
  set_time_limit(120s)
  tab = open_page()
  tab.click("How it works")
  for words in [
    "While Smooth is pressed, each rate is worked out over 15 cm",
    "A cell with no favorite has no lamp, though it has a say if it's heard.",
  ] {
    expect tab.has_text(role(:dialog), words)
  }
}

const charts = ["Firings", "Seconds spent", "Firings a second"].map(title => {
  css("svg[aria-label='{title}, along the track']")
})

// A chart's drawing has a unit for each bin, and is 100 high.
fn point_at_bar(tab: BrowserTab, chart: Str, bin: Int) { tab.point_at(chart, F64(bin) + 0.5, 50.0) }

fn pass_over_charts(tab: BrowserTab) {
  for chart in charts {
    for bin in [5, 25, 57] { point_at_bar(tab, chart, bin) }
  }
}

test "the picked place stays as the mouse crosses the charts to the other direction" {
  set_time_limit(120s)
  tab = open_page()
  tab.click("Eastward")
  tab.type("Place on the track", "35")
  pass_over_charts(tab)
  tab.hover("Westward")
  expect sum_of(tab) == "From 175 to 180 cm: 99 firings ÷ 8.70 s = 11.4 a second"
  tab.click("Westward")
  expect sum_of(tab) == "From 175 to 180 cm: 67 firings ÷ 8.52 s = 7.9 a second"
}

test "the mouse picks a place on each chart just while its button is down" {
  set_time_limit(120s)
  tab = open_page()
  tab.click("Eastward")
  for chart in charts {
    point_at_bar(tab, chart, 25)
    tab.pointer_down()
    expect sum_of(tab).starts_with("From 125 to 130 cm: 3 firings ÷ 27.26 s")
    point_at_bar(tab, chart, 28)
    tab.pointer_up()
    dropped = sum_of(tab)
    expect dropped.starts_with("From 140 to 145 cm: 27 firings ÷ 10.30 s")

    pass_over_charts(tab)
    tab.hover("Smooth")
    expect sum_of(tab) == dropped
  }
}

test "a press that opens the browser's menu doesn't go on picking" {
  set_time_limit(120s)
  tab = open_page()
  point_at_bar(tab, charts[0], 25)
  tab.pointer_down()
  tab.fire_event(css(".charts figure:first-child .chart"), "contextmenu")
  pass_over_charts(tab)
  expect sum_of(tab).starts_with("From 125 to 130 cm")
}

test "another cell sends the pick to its favorite, and one with none keeps the direction" {
  set_time_limit(120s)
  tab = open_page()
  tab.click("Eastward")
  tab.type("Place on the track", "35")
  for (cell, direction, sum) in [
    ("Cell 1", "Westward", "From 45 to 50 cm: 201 firings ÷ 8.80 s = 22.8 a second"),
    ("Cell 2", "Westward", "From 125 to 130 cm: 151 firings ÷ 26.58 s = 5.7 a second"),
    ("Cell 3", "Eastward", "From 245 to 250 cm: 145 firings ÷ 6.00 s = 24.2 a second"),
  ] {
    tab.click(cell)
    expect is_pressed(tab, direction) and sum_of(tab) == sum
  }
}

test "the right button picks no place on a chart" {
  set_time_limit(120s)
  tab = open_page()
  point_at_bar(tab, charts[0], 10)
  tab.right_click(charts[0])
  expect sum_of(tab).starts_with("From 160 to 165 cm")
}

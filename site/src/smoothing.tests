// What "Smooth" changes, all over the page.
import colors
import test_tabs { BrowserTab, css, role, wait }
import ./browsing {
  card_says, click_and_settle, count_shown, first_session, is_color, is_pressed, lines_of,
  map_pixel, middle_cells, open_page, says_smoothed, score, settle, sum_of, unticked, warns,
}
import ./rules/choices { Choices }
import ./rules/study { Study }
import ./screen/lanes { arrange }

with test_tabs

const plain_sum = "From 160 to 165 cm: 259 firings ÷ 8.78 s = 29.5 a second"

const smoothed_sum =
  "From 160 to 165 cm, smoothed over 155 to 170 cm: 736 firings ÷ 26.22 s = 28.1 a second"

test "Smooth changes the sum, the card and the notebook, and a second press puts all back" {
  set_time_limit(120s)
  tab = open_page()
  fresh = tab.screen()
  expect sum_of(tab) == plain_sum and is_pressed(tab, "Westward") and not is_pressed(tab, "Smooth")

  // The button changes at once, but the words wait for the maps.
  tab.click("Smooth")
  expect is_pressed(tab, "Smooth") and not says_smoothed(tab) and sum_of(tab) == plain_sum
  settle()
  expect is_pressed(tab, "Smooth") and says_smoothed(tab) and sum_of(tab) == smoothed_sum
  expect card_says(tab, "Favorite place: 163 cm, both ways")
  expect card_says(tab, "Up to 28.1 firings a second")
  expect tab.texts(css(".notebook tbody tr:has(.row-link)"))[6].contains("28.1/s")
  expect score(tab)[..2] == ["3 cm", "100%"] and not warns(tab)

  click_and_settle(tab, "Smooth")
  expect sum_of(tab) == plain_sum and score(tab) == ["3 cm", "100%", "191"]
  expect tab.screen() == fresh
}

test "where the rat slows for the bridge, a smoothed rate still allows for the time" {
  set_time_limit(120s)
  tab = open_page()
  tab.click("Cell 2")
  expect card_says(tab, "No favorite place") and card_says(tab, "Up to 7.8 firings")
  click_and_settle(tab, "Smooth")
  tab.click("Eastward")
  tab.type("Place on the track", "21")
  expect sum_of(tab)
    == "From 105 to 110 cm, smoothed over 100 to 115 cm: 198 firings ÷ 34.02 s = 5.8 a second"
  expect card_says(tab, "No favorite place") and card_says(tab, "Up to 6.6 firings")
}

test "after one run, smoothing fills the hole in cell 7's peak" {
  set_time_limit(120s)
  tab = open_page()
  click_and_settle(tab, "Just the first run")
  tab.click("Eastward")
  tab.type("Place on the track", "34")
  expect sum_of(tab) == "From 170 to 175 cm: 0 firings ÷ 0.08 s = 0.0 a second"
  expect score(tab)[0] == "29 cm" and lines_of(tab)[0].starts_with("In the stretch: 9 cm")

  click_and_settle(tab, "Smooth")
  expect sum_of(tab)
    == "From 170 to 175 cm, smoothed over 165 to 180 cm: 4 firings ÷ 0.26 s = 15.4 a second"
  expect score(tab)[0] == "27 cm"
  expect lines_of(tab)[0] == "In the stretch: 6 cm average miss, 99% read"
}

test "smoothing paints over the hole in a map, in the same lane, and leaves the blanks" {
  set_time_limit(120s)
  lanes = arrange(Study(first_session().recording, Choices { last_run: 1 }).favorites, :by_place)
  lane = lanes.find(6) else panic("cell 7 has a lane")
  tab = open_page()
  tab.click("Just the first run")
  for _ in 0..2 { settle() }
  plain = List.filled_by(60, bin => map_pixel(tab, :east, lane, bin))
  expect is_color(plain[34], colors.rgb(7, 11, 21))

  tab.click("Smooth")
  settle()
  smoothed = List.filled_by(60, bin => map_pixel(tab, :east, lane, bin))
  expect smoothed.map(color => color.a) == plain.map(color => color.a)

  // The hole's 4 firings in 0.26 s are two thirds as bright as the peak's 6.
  brightness = F64(smoothed[34].g - 11) / F64(smoothed[32].g - 11)
  expect brightness.is_near(4.0 / 6.0, 0.02)

  tab.click("Smooth")
  settle()
  expect List.filled_by(60, bin => map_pixel(tab, :east, lane, bin)) == plain
}

// The firings and the hundredths of a second in the sum for a bin, unless that's blank.
fn terms_at(tab: BrowserTab, bin: Int) -> (Int, Int)? {
  tab.type("Place on the track", "{bin}")
  (_, some(sum)) = sum_of(tab).cut(':') else panic("a sum follows its place")
  [firings, _, "÷", seconds, ..] = sum.words().list() else return none
  (try firings.replace(",", "").to_int(), try seconds.replace(".", "").to_int())
}

// Whether a chart has a bar for just these values, and each is its share of the highest.
fn draws(tab: BrowserTab, label: Str, values: [F64?]) -> Bool {
  top = values.filter_map(value => value).max() else panic("some bin was visited")
  List.filled_by(60, bin => bin).all(bin => {
    bar = css("svg[aria-label='{label}'] .bar[x='{bin}']")
    value = values[bin] else return tab.count(bar) == 0
    tab.attribute(bar, "height")?.to_float() is some(height)
      and height.is_near(100.0 * value / top, 1e-6)
  })
}

test "each smoothed sum comes from three plain ones, and is what the charts and the card draw" {
  set_time_limit(300s)
  tab = open_page()
  click_and_settle(tab, "Just the first run")

  // This cell fires all along the run, and so beside the places that the run never reached.
  tab.click("Cell 5")
  tab.click("Eastward")
  plain = List.filled_by(60, bin => terms_at(tab, bin))
  expect plain[2] is none and plain[3] is not none and plain[45] is none

  click_and_settle(tab, "Smooth")
  var firings = List<F64?>.filled(60, none), seconds = copy firings, rates = copy firings
  for bin, own in plain {
    if own is none {
      expect terms_at(tab, bin) is none
      continue
    }

    near = plain[bin - 1..bin + 2].filter_map(terms => terms)
    (count, hundredths) = (near.sum(terms => terms.0), near.sum(terms => terms.1))
    rate = 100.0 * F64(count) / F64(hundredths)
    expect terms_at(tab, bin) == (count, hundredths)
    expect sum_of(tab).ends_with("= {rate.to_fixed(1)} a second")
    firings[bin] = F64(count)
    seconds[bin] = F64(hundredths) / 100.0
    rates[bin] = rate
  }

  expect draws(tab, "Firings, along the track", firings)
  expect draws(tab, "Seconds spent, along the track", seconds)
  expect draws(tab, "Firings a second, along the track", rates)
  expect draws(tab, "Eastward rates of the chosen cell", rates)
}

test "Smooth and Ignore its cells both count, however soon one follows the other" {
  set_time_limit(300s)
  tab = open_page()
  (first, second, gap) = each<(Text, Text, Duration)>(
    ("Smooth", "Ignore its cells", 0ms),
    ("Smooth", "Ignore its cells", 151ms),
    ("Ignore its cells", "Smooth", 0ms),
  )

  always(
    () => count_shown(tab) == "573",
    () => {
      tab.click(first)
      if gap > 0ms { wait(gap) }
      click_and_settle(tab, second)
    },
  )

  expect unticked(tab) == middle_cells and says_smoothed(tab)
  expect score(tab)[0] == "14 cm"
  expect lines_of(tab)[0] == "In the stretch: 25 cm average miss, 99% read"
}

test "the presets, the sliders, the tour and Use everything leave smoothing on" {
  set_time_limit(300s)
  tab = open_page()
  tab.click("Smooth")
  click_and_settle(tab, "Just the first run")
  expect is_pressed(tab, "Smooth") and card_says(tab, "Up to 23.1 firings a second") and warns(tab)
  click_and_settle(tab, "Use everything")
  expect is_pressed(tab, "Smooth") and card_says(tab, "Up to 28.1 firings a second")
  expect not warns(tab)

  for preset in ["Everything", "Before the gate opened"] { tab.click(preset) }
  for slider in ["First run", "Last run", "Cells to listen to"] { tab.type(slider, "20") }
  for stop in ["Unsorted", "One cell", "Reading back", "A sweep", "The hour", "A lap"] {
    tab.click(role(:tab, stop))
  }

  settle()
  expect tab.is_visible("Read with 20 cells' maps from 1 run.")
  expect is_pressed(tab, "Smooth") and says_smoothed(tab)
}

test "Smooth works by keyboard, on a phone's screen" {
  set_time_limit(120s)
  tab = open_page()
  tab.resize(390, 800)
  tab.focus("Place on the track")
  for key in ["tab", "enter"] { tab.press(key) }
  settle()
  expect sum_of(tab) == smoothed_sum and not tab.overflows_horizontally(css("html"))
  for target in ["Smooth", css(".recipe output"), css(".smoothed")] {
    box = tab.bounding_box(target)
    expect box.x >= 0.0 and box.x + box.width <= 390.0
  }

  tab.press("space")
  settle()
  expect sum_of(tab) == plain_sum and tab.is_focused("Smooth")
}

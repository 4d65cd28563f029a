// A finger that scrolls the page, and one that taps or drags, on a phone's screen.
import test_tabs { BrowserTab, css, open_blank_tab }
import ./browsing {
  card_says, count_shown, cursors_of, lines_of, middle_cells, now_of, score, screen_of, settle,
  shown, sum_of, time_in, unticked,
}

with test_tabs

fn open_on_phone() -> BrowserTab {
  tab = open_blank_tab()
  tab.add_touch_screen()
  tab.resize(390, 800)
  tab.visit("/")
  tab.set_frame_rate(10)
  settle()
  tab
}

const runs_slider = css("[aria-label='Runs that the maps are built from']")
const stretch_slider = css("[aria-label='Ends of the stretch']")
const overview = css(".overview")
const charts = [1, 2, 3].map(number => css(".charts figure:nth-of-type({number}) .chart"))

// Puts a finger this share of the way along the target, and returns where it is.
fn touch(tab: BrowserTab, target: Str, share: F64) -> (F64, F64) {
  box = tab.bounding_box(target)
  (x, y) = (share * box.width, box.height / 2.0)
  tab.finger_down(target, x, y)
  (x, y)
}

// The finger may rest before it moves, and may drift to the right as it goes.
fn swipe_up(tab: BrowserTab, target: Str, rests: Bool = false, drift: F64 = 0.0) {
  // The finger needs room on the screen above the target.
  tab.hover(target)
  tab.scroll_by(target, 0.0, tab.bounding_box(target).y - 400.0)

  (x, y) = touch(tab, target, 0.2)
  if rests { settle() }
  top = tab.bounding_box(css("main")).y
  tab.finger_move(target, x + drift, y - 200.0)
  tab.finger_up()
  expect tab.bounding_box(css("main")).y < top
  settle()
}

test "a swipe that starts on a slider, a chart or the strip of the hour only scrolls" {
  set_time_limit(300s)
  tab = open_on_phone()
  tab.tap("Ignore its cells")
  settle()
  sliders = ["Cells to listen to", runs_slider, stretch_slider, "Place on the track"]
  for target in sliders + charts + [overview] {
    swipe_up(tab, target)
    expect tab.is_visible("Maps from runs 1 to 206") and tab.is_visible("Listening to 27 cells")
    expect score(tab) == ["15 cm", "99%", "141"] and tab.is_visible("Stretch from 100 to 200 cm")
    expect sum_of(tab).starts_with("From 160 to 165 cm") and shown(tab).from == time_in("16:21.308")
    expect unticked(tab) == middle_cells
  }
}

test "a finger that rests on the runs' slider before it swipes doesn't lose the picked place" {
  set_time_limit(120s)
  tab = open_on_phone()
  tab.tap("Eastward")
  tab.type("Place on the track", "35")
  swipe_up(tab, runs_slider, rests: true)
  expect tab.value("First run") == "1" and tab.is_visible("Read with maps from 205 other runs.")
  expect sum_of(tab) == "From 175 to 180 cm: 99 firings ÷ 8.70 s = 11.4 a second"

  // The keys work on the slider again once the finger has gone.
  tab.press_in("First run", "right")
  expect tab.is_visible("Maps from runs 2 to 206")
}

test "a slanting swipe on the plots or the cursors' bar only scrolls" {
  set_time_limit(120s)
  tab = open_on_phone()
  before = (shown(tab), cursors_of(tab))
  for target in [css(".plots"), css(".cursor-bar")] {
    swipe_up(tab, target, drift: 40.0)
    expect (shown(tab), cursors_of(tab)) == before
  }
}

test "a tap chooses, on the strip of the hour, a chart and each kind of slider" {
  set_time_limit(120s)
  tab = open_on_phone()
  tab.tap(overview)
  expect (shown(tab).middle() - time_in("30:00.000")).abs() < 6000

  _ = touch(tab, charts[0], 35.5 / 60.0)
  tab.finger_up()
  expect sum_of(tab).starts_with("From 175 to 180 cm")

  tab.tap("Cells to listen to")
  expect tab.is_visible("Listening to 20 cells")

  _ = touch(tab, runs_slider, 0.2)
  tab.finger_up()
  settle()
  first = tab.value("First run").to_int() else panic("it's a number")
  expect 30 < first < 50 and tab.is_visible("Maps from runs {first} to 206")
  expect tab.is_visible("Read with 20 cells' maps from {206 - first} other runs.")
}

// Drags between two shares of the way along the target, and leaves the finger down.
fn slide(tab: BrowserTab, target: Str, from: F64, to: F64) {
  (_, y) = touch(tab, target, from)
  tab.finger_move(target, to * tab.bounding_box(target).width, y + 5.0)
}

test "a sideways drag is followed while the finger is still down, and stays when it lifts" {
  set_time_limit(120s)
  tab = open_on_phone()
  before = shown(tab)
  slide(tab, css(".plots"), 0.75, 0.25)
  expect (shown(tab).from - before.middle()).abs() < 200
  tab.finger_up()

  slide(tab, overview, 0.1, 0.5)
  expect (shown(tab).middle() - time_in("30:00.000")).abs() < 6000
  tab.finger_up()

  slide(tab, charts[2], 0.1, 35.5 / 60.0)
  expect sum_of(tab).starts_with("From 175 to 180 cm")
  tab.finger_up()

  slide(tab, stretch_slider, 0.35, 0.0)
  expect tab.is_visible("Stretch from 0 to 200 cm")
  tab.finger_up()

  slide(tab, "Cells to listen to", 0.95, 0.0)
  expect tab.is_visible("Listening to 0 cells")
  tab.finger_up()

  settle()
  expect (shown(tab).middle() - time_in("30:00.000")).abs() < 6000
  expect sum_of(tab).starts_with("From 175 to 180 cm") and score(tab) == ["none", "0%", "0"]
  expect tab.is_visible("Stretch from 0 to 200 cm") and tab.is_visible("Listening to 0 cells")
}

test "a tap on a lane chooses its cell and its moment, and two quick taps zoom in" {
  set_time_limit(120s)
  tab = open_on_phone()
  (screen, lanes) = (screen_of(tab), tab.bounding_box(css(".lanes")))
  tab.finger_down(css(".lanes"), lanes.width / 2.0, lanes.height / 80.0)
  tab.finger_up()
  settle()
  expect tab.texts(css(".cell h2")) == ["Cell 16"] and shown(tab) == screen.span
  expect card_says(tab, "Favorite place: 283 cm, westward")
  expect screen.x(F64(now_of(tab))).is_near(screen.x(F64(time_in("16:38.420"))), 1.0)

  for _ in 0..2 { tab.tap(css(".lanes")) }
  settle()
  expect (shown(tab).length() - screen.span.length() / 5).abs() <= 2
  expect (shown(tab).from - time_in("16:35.000")).abs() < 100
  expect count_shown(tab) == "573"
}

test "a finger that slips a little on the plots moves them as it lifts, and doesn't tap" {
  set_time_limit(120s)
  tab = open_on_phone()
  (screen, now) = (screen_of(tab), now_of(tab))
  (x, y) = touch(tab, css(".lanes"), 0.5)
  tab.finger_move(css(".lanes"), x - 14.0, y)
  expect shown(tab) == screen.span
  tab.finger_up()
  expect screen.x(F64(shown(tab).from)).is_near(14.0, 1.0)
  expect now_of(tab) == now and tab.texts(css(".cell h2")) == ["Cell 7"]
}

test "a finger reaches the very ends of the sliders" {
  set_time_limit(120s)
  tab = open_on_phone()
  _ = touch(tab, stretch_slider, 0.99)
  tab.finger_up()
  expect tab.is_visible("Stretch from 100 to 300 cm")
  lines = lines_of(tab)
  expect lines[0].starts_with("In the stretch: 3 cm") and lines[1].starts_with("Elsewhere: 4 cm")

  _ = touch(tab, "Place on the track", 0.99)
  tab.finger_up()
  expect sum_of(tab) == "From 295 to 300 cm: not visited in these runs, so it stays blank"

  // One move takes a thumb at most halfway to the other, so the finger has to keep going.
  slide(tab, runs_slider, 0.97, -0.1)
  tab.finger_move(runs_slider, -60.0, 17.0)
  tab.finger_up()
  settle()
  expect tab.is_visible("Maps from run 1") and score(tab) == ["29 cm", "99%", "144"]
}

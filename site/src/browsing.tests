// What the page tests share. Each part of the page is tested beside its view. What reaches across
// the page is tested in this folder: ignoring cells, smoothing, changing rats and swipes.
import colors { Color }
import test_tabs { BrowserTab, TestColor, css, open_tab, role, wait }
import ./invent/session { Session, invent_session }
import ./rules/choices { Choices }
import ./rules/misses { Score }
import ./rules/recording { Recording }
import ./rules/span { Span }
import ./rules/study { Study }
import ./rules/track { Heading }
import ./screen/words

pub fn open_page() -> BrowserTab {
  tab = open_tab("/")
  tab.set_frame_rate(10)
  settle()
  tab
}

// Waits for the worker, and for anything that's sliding to arrive.
pub fn settle() { wait(1500ms) }

// The hour that the page starts with.
pub fn first_session() -> Session { invent_session(1) }

// A canvas rounds the colors of pixels that aren't opaque.
pub fn is_color(pixel: TestColor, color: Color) -> Bool {
  pixel.a > 0
    and (pixel.r - color.red()).abs()
        + (pixel.g - color.green()).abs()
        + (pixel.b - color.blue()).abs()
      <= 9
}

// Reads a time such as 12:03.250.
pub fn time_in(text: Str) -> Int {
  (minutes, some(seconds)) = text.cut(':') else panic("a time has a colon")
  whole_minutes = minutes.to_int() else panic("minutes are a number")
  60_000 * whole_minutes + (seconds.replace(".", "").to_int() else panic("seconds are a number"))
}

// The part of the hour that the time axis says it shows.
pub fn shown(tab: BrowserTab) -> Span {
  ["Showing", from, "to", to] =
    tab.name_of(css(".time-axis")).words().list() else panic("the axis is labeled with its ends")
  Span { from: time_in(from), to: time_in(to) }
}

// The plots, as they are at one moment.
pub data Screen { span: Span, width: F64 }

pub fn screen_of(tab: BrowserTab) -> Screen {
  Screen { span: shown(tab), width: tab.bounding_box(css(".plots")).width }
}

// How many pixels from the plots' left edge a time should be drawn.
pub fn Screen.x(self, time: F64) -> F64 { @width * (time - F64(@span.from)) / F64(@span.length()) }

pub fn drag(tab: BrowserTab, target: Str, from_x: F64, to_x: F64, y: F64 = 10.0) {
  tab.point_at(target, from_x, y)
  tab.pointer_down()
  tab.point_at(target, to_x, y)
  tab.pointer_up()
}

pub fn set_cursors(tab: BrowserTab, from: Str, to: Str) {
  tab.type("From", from)
  tab.press("enter")
  tab.type("To", to)
  tab.press("enter")
}

pub fn cursors_of(tab: BrowserTab) -> Span {
  Span { from: time_in(tab.value("From")), to: time_in(tab.value("To")) }
}

pub fn click_at(tab: BrowserTab, target: Str, x: F64, y: F64) {
  tab.point_at(target, x, y)
  tab.pointer_down()
  tab.pointer_up()
}

// The time at the playhead.
pub fn now_of(tab: BrowserTab) -> Int { time_in(tab.texts(css(".readout time"))[0]) }

// Clicks on a time that's in view, to the nearest pixel.
pub fn click_time(tab: BrowserTab, time: Int) {
  click_at(tab, css(".position"), screen_of(tab).x(F64(time)), 20.0)
}

// Puts the playhead on any millisecond of the hour, by zooming all the way in on it.
pub fn seek(tab: BrowserTab, time: Int) {
  tab.click("Whole hour")
  settle()
  while tab.is_enabled("Zoom in") {
    click_time(tab, time)
    tab.click("Zoom in")
    settle()
  }

  // The axis gives its ends only in whole milliseconds, so the first try may be one out.
  click_time(tab, time)
  settle()
  click_time(tab, time + (time - now_of(tab)))
}

// The chosen cell, counting from 0.
pub fn chosen_cell(tab: BrowserTab) -> Int {
  (tab.texts(css(".cell h2"))[0].replace("Cell ", "").to_int() else panic("it has a number")) - 1
}

// The average miss, the share of running time that's read, and the number of sweeps.
pub fn score(tab: BrowserTab) -> List<Text> { tab.texts(css(".score dd")) }

// The score that the page should show for a recording, with these choices.
pub fn score_of(recording: Recording, choices: Choices) -> List<Text> {
  study = Study(recording, choices)
  overall = Score(study, recording).overall
  miss = overall.miss else panic("some run is read")
  [words.centimeters(miss), "{overall.percent_read}%", "{study.sweeps.size}"]
}

// Whether the tour says that some runs or cells are left out.
pub fn warns(tab: BrowserTab) -> Bool { tab.has_text(css(".caption"), "You're using fewer") }

// The "Heard" box of a cell, which is numbered from 1.
pub fn heard_box(number: Int) -> Text { "Cell {number} is heard" }

// The numbers of the cells whose "Heard" boxes are clear.
pub fn unticked(tab: BrowserTab) -> List<Int> {
  numbers(1, 40).filter(number => not tab.is_checked(heard_box(number)))
}

pub fn numbers(first: Int, last: Int) -> List<Int> {
  List.filled_by(last - first + 1, i => first + i)
}

// The cells whose favorite places are in the stretch that the page starts with.
pub const middle_cells: List<Int> = [4, 7, 9, 10, 12, 14, 18, 19, 23, 24, 27, 34, 40]

pub fn is_pressed(tab: BrowserTab, button: Str) -> Bool {
  state = tab.attribute(button, "aria-pressed")
  expect state == "true" or state == "false"
  state == "true"
}

// The count of firings between the cursors.
pub fn count_shown(tab: BrowserTab) -> Text { tab.texts(css(".count strong")).join(" ") }

// The sum in "How cell N's map is made".
pub fn sum_of(tab: BrowserTab) -> Text { tab.texts(css(".recipe output")).join(" ") }

pub fn card_says(tab: BrowserTab, words: Str) -> Bool { tab.has_text(css(".cell p"), words) }

// The lines for the stretch and for elsewhere.
pub fn lines_of(tab: BrowserTab) -> List<Text> { tab.texts(css(".lines p")) }

// The color of a bin in a lane's map.
pub fn map_pixel(tab: BrowserTab, heading: Heading, lane: Int, bin: Int) -> TestColor {
  sheet = css("canvas[aria-label='{heading.label} maps']")
  box = tab.bounding_box(sheet)
  tab.color_at(sheet, box.width * (F64(bin) + 0.5) / 60.0, box.height * (F64(lane) + 0.4) / 40.0)
}

pub fn click_and_settle(tab: BrowserTab, control: Str) {
  tab.click(control)
  settle()
}

pub fn says_smoothed(tab: BrowserTab) -> Bool { tab.has_text(css(".maps h2"), "smoothed") }

pub const west_end = "West end of the stretch"
pub const east_end = "East end of the stretch"

// The ends can't cross, so the west one first gets out of the way.
pub fn move_stretch(tab: BrowserTab, west: Int, east: Int) {
  tab.type(west_end, "0")
  tab.type(east_end, "{east}")
  tab.type(west_end, "{west}")
}

pub fn ends_of(tab: BrowserTab) -> List<Text> { [tab.value(west_end), tab.value(east_end)] }

pub fn go_to_stop(tab: BrowserTab, label: Str) {
  tab.click(role(:tab, label))
  settle()
}

pub fn caption_of(tab: BrowserTab) -> Text { tab.texts(css(".caption p")).join("") }

// The settings of the sliders for the first run, the last run and the number of cells.
pub fn slider_values(tab: BrowserTab) -> List<Text> {
  ["First run", "Last run", "Cells to listen to"].map(slider => tab.value(slider))
}

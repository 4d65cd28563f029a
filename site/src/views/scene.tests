import test_tabs { BoundingBox, BrowserTab, css }
import ../browsing { first_session, heard_box, open_page, settle }
import ../rules/choices { Choices }
import ../rules/study { Study }

with test_tabs

// How many of the boxes touch no other.
fn count_apart(boxes: [BoundingBox]) -> Int {
  boxes.count(box => boxes.count(other => other.overlaps(box)) == 1)
}

// How many pixels across the window a place is drawn, given in centimeters.
fn x_at(tab: BrowserTab, centimeters: F64) -> F64 {
  scene = tab.bounding_box(css(".scene"))
  scene.x + scene.width * centimeters / 300.0
}

fn is_at(box: BoundingBox, x: F64) -> Bool { (box.x + box.width / 2.0).is_near(x, 0.5) }

// How many lamps of a kind can be counted at a place.
fn seen_at(tab: BrowserTab, centimeters: F64, kind: Str = ".lamp") -> Int {
  x = x_at(tab, centimeters)
  count_apart(tab.bounding_boxes(css(kind)).filter(box => is_at(box, x)))
}

test "an ignored cell's lamp is seen apart from a lit one at the same place" {
  set_time_limit(120s)
  tab = open_page()
  tab.click("Another rat")
  settle()
  tab.click(heard_box(25))
  tab.type("From", "15:59.722")
  tab.press_in("Zoom in", "g")
  settle()
  expect tab.texts(css(".readout dd"))[1] == "23 cm"
  expect seen_at(tab, 217.5, kind: ".lamp.hollow:not(.lit)") == 1
  expect seen_at(tab, 217.5, kind: ".lamp.lit:not(.hollow)") == 1
  expect seen_at(tab, 217.5) == 2 and count_apart(tab.bounding_boxes(css(".lamp"))) == 36
}

test "lamps that share a place can be counted, on a wide screen and a phone" {
  set_time_limit(120s)
  tab = open_page()
  tab.resize(each(1440, 390), 900)
  expect seen_at(tab, 187.5) == 2

  tab.click("Just the first run")
  settle()
  expect count_apart(tab.bounding_boxes(css(".lamp"))) == 18
  expect seen_at(tab, 97.5) == 3 and seen_at(tab, 182.5) == 2

  tab.click("Everything")
  for slider in ["First run", "Last run"] { tab.type(slider, "120") }
  settle()
  expect tab.is_visible("Maps from run 120") and seen_at(tab, 237.5) == 4
}

// A lamp's box leaves out its ring, which is half a unit of the drawing wider all round.
fn with_ring(box: BoundingBox, unit: F64) -> BoundingBox {
  (x, y) = (box.x - unit / 2.0, box.y - unit / 2.0)
  BoundingBox { x, y, width: box.width + unit, height: box.height + unit }
}

test "at any width, each lamp is at its place, and clear of the others, the words and the controls" {
  set_time_limit(300s)
  recording = first_session().recording
  tab = open_page()
  for (first_run, last_run) in [(1, 206), (1, 120), (120, 120), (1, 3), (1, 1)] {
    tab.type("First run", "{first_run}")
    tab.type("Last run", "{last_run}")
    settle()
    favorites = Study(recording, Choices { first_run, last_run }).favorites.filter_map(it => it)
    for width in [320, 390, 519, 520, 830, 1440, 1920] {
      tab.resize(width, 900)
      scene = tab.bounding_box(css(".scene"))
      boxes = tab.bounding_boxes(css(".lamp")).map(box => with_ring(box, scene.width / 900.0))
      expect (width, boxes.size, count_apart(boxes)) == (width, favorites.size, favorites.size)

      neighbors = tab.bounding_boxes(css(".scene > :is(text, rect), .readout, .toolbar, .count"))
      for i, box in boxes {
        expect is_at(box, scene.x + scene.width * (F64(favorites[i].bin()) + 0.5) / 60.0)
        expect box.y + box.height <= scene.y + scene.height
        expect (width, neighbors.filter(other => other.overlaps(box))) == (width, [])
      }
    }
  }
}

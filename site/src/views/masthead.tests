import test_tabs { css }
import ../browsing { open_page, settle }

with test_tabs

test "every button at the top is on a phone's screen" {
  set_time_limit(120s)
  tab = open_page()
  tab.click("Just the first run")
  tab.resize(390, 800)
  settle()
  boxes = tab.bounding_boxes(css(".masthead button, .guide button"))
  expect boxes.size == 11 and boxes.all(box => box.x >= 0.0 and box.x + box.width <= 390.0)
  expect not tab.overflows_horizontally(css("html"))
}

import test_tabs { css, open_tab }
import ./browsing { settle }

with test_tabs

test "the page says that it's working, and then shows the lanes" {
  set_time_limit(120s)
  tab = open_tab("/")
  expect tab.is_visible("The rat is running its hour…")
  settle()
  expect tab.is_visible(css(".raster")) and not tab.is_visible("The rat is running its hour…")
}

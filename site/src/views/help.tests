import test_tabs { role }
import ../browsing { open_page }

with test_tabs

test "the help explains smoothing, the reading, the lamps, ignoring cells and the keys" {
  set_time_limit(120s)
  tab = open_page()
  tab.click("How it works")
  for words in [
    "While Smooth is pressed, each rate is worked out over 15 cm",
    "if two or more 5 cm bins tie for likeliest",
    "one cell alone never gives a reading",
    "the lit lamps are the cells that had a say in the reading",
    "A cell with no favorite has no lamp, though it has a say if it's heard.",
    "An ignored cell has no say",
    "Ignore the chosen cell, or hear it again",
    "Previous sweep",
    "Pause at the first cursor",
  ] {
    expect tab.has_text(role(:dialog), words)
  }
}

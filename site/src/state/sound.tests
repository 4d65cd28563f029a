import test_tabs { wait }
import ../browsing { is_pressed, now_of, open_page }

fn pitch_at(bin: Int) -> F64 { pitch_of(Favorite { spot: bin, direction: :east }) }

test "notes rise toward the east, by an octave to the meter" {
  expect pitch_at(0) == 196.0 and pitch_at(20) == 392.0
  bin = each(4..60)
  expect pitch_at(bin) > pitch_at(bin - 4)
}

test "the hour plays on with the sound turned on, and turned off again" with test_tabs {
  set_time_limit(120s)
  tab = open_page()
  start = now_of(tab)
  tab.click("Sound")
  tab.click("Play")
  wait(1s)
  expect is_pressed(tab, "Sound")
  tab.click("Sound")
  wait(1s)
  expect not is_pressed(tab, "Sound") and now_of(tab) > start + 1500
}

import test_tabs { css, wait }
import ../browsing {
  click_at, click_time, cursors_of, first_session, now_of, open_page, settle, shown,
}
import ../rules/choices { Choices }
import ../rules/span { hour }
import ../rules/study { Study }

with test_tabs

test "playing goes at the speed that it says, and Pause stops it" {
  set_time_limit(120s)
  tab = open_page()
  start = now_of(tab)
  tab.click("Play")
  wait(3s)
  tab.click("Pause")
  stopped = now_of(tab)
  expect tab.is_visible("real time") and 2700 <= stopped - start <= 3100
  wait(1s)
  expect now_of(tab) == stopped

  tab.click("Whole hour")
  settle()
  tab.click("Play")
  wait(3s)
  expect tab.is_visible("60× faster") and 60 * 2700 <= now_of(tab) - stopped <= 60 * 3100
}

test "the plots move on to keep the playhead in sight" {
  set_time_limit(120s)
  tab = open_page()
  before = shown(tab)
  click_time(tab, before.to - 2000)
  tab.click("Play")
  wait(5s)
  expect now_of(tab) > before.to and shown(tab).has(now_of(tab))
}

test "playing starts in sight, stops at the end of the hour, and can start again" {
  set_time_limit(120s)
  tab = open_page()
  click_at(tab, css(".overview"), tab.bounding_box(css(".overview")).width - 1.0, 10.0)
  tab.click("Play")
  expect shown(tab).has(now_of(tab))
  click_time(tab, hour - 1000)
  wait(2s)
  expect now_of(tab) == hour - 1 and tab.is_visible("Play")
  tab.click("Play")
  wait(1s)
  expect now_of(tab) < hour - 1000 and tab.is_visible("Pause")
}

test "the zoom buttons close in on the playhead" {
  set_time_limit(120s)
  tab = open_page()
  click_time(tab, shown(tab).from + 3000)
  for _ in 0..5 { tab.click("Zoom in") }
  settle()
  expect shown(tab).length() < 300 and shown(tab).has(now_of(tab))
}

test "the steppers go to each neighbor in turn, bracket it, and play it to its end" {
  set_time_limit(120s)
  study = Study(first_session().recording, Choices {})
  tab = open_page()
  start = now_of(tab)
  i = study.sweeps.find_where(sweep => sweep.span.from > start) else panic("a sweep follows")
  tab.click("Next sweep")
  tab.click("Next sweep")
  wait(10s)
  sweep = study.sweeps[i + 1]
  expect cursors_of(tab) == sweep.span and now_of(tab) == sweep.span.to - 1
  expect shown(tab).holds(sweep.span) and shown(tab).length() < 1000
  expect tab.texts(css(".readout span")) == ["Sweep {i + 2}, {sweep.kind.label}"]

  tab.click("Previous sweep")
  expect cursors_of(tab) == study.sweeps[i].span
  tab.click("Next run")
  expect cursors_of(tab)
    == study.runs.first_where(run => run.span.from > study.sweeps[i].span.from)?.span
}

test "there's no run before the first" {
  set_time_limit(120s)
  tab = open_page()
  expect tab.is_enabled("Previous run")
  click_at(tab, css(".overview"), 1.0, 10.0)
  click_time(tab, 1000)
  expect tab.is_disabled("Previous run") and tab.is_disabled("Previous sweep")
}

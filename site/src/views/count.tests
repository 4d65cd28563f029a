import test_tabs { css, role }
import ../browsing {
  click_at, count_shown, cursors_of, drag, first_session, open_page, set_cursors, settle, shown,
}
import ../rules/span { Span, whole_hour }

with test_tabs

fn count_by_hand(from: Int, to: Int) -> Text {
  cells = first_session().recording.cells
  cells.sum(cell => cell.times.count(time => from <= time < to)).with_commas()
}

test "the count is exact, and the same at every zoom" {
  set_time_limit(120s)
  tab = open_page()
  set_cursors(tab, "20:00.123", "47:13.007")
  expected = count_by_hand(1_200_123, 2_833_007)
  tab.click("Whole hour")
  settle()
  expect tab.texts(css(".reach")) == ["{expected} firings"]
  while tab.is_enabled("Zoom in") {
    expect count_shown(tab) == expected
    tab.click("Zoom in")
    settle()
  }

  expect count_shown(tab) == expected
}

test "the zoom buttons keep the cursors to the millisecond, all the way in and out" {
  set_time_limit(120s)
  tab = open_page()
  set_cursors(tab, "27:15.009", "27:17.000")
  always(
    () => (tab.value("From"), tab.value("To"), count_shown(tab))
      == ("27:15.009", "27:17.000", "163"),
    () => {
      for button in ["Zoom in", "Zoom out"] {
        while tab.is_enabled(button) {
          tab.click(button)
          settle()
        }
      }
    },
  )

  expect shown(tab) == whole_hour
}

test "no drag, pinch, double click, wheel or key that moves the view changes the count" {
  set_time_limit(120s)
  tab = open_page()
  set_cursors(tab, "16:25.001", "16:50.999")
  expected = (count_by_hand(985_001, 1_010_999), Span { from: 985_001, to: 1_010_999 })
  plots = css(".plots")
  for move in Move.all {
    before = shown(tab)
    always(
      () => (count_shown(tab), cursors_of(tab)) == expected,
      () => {
        match move {
          :drag => drag(tab, plots, 500.0, 377.0, y: 100.0)
          :pinch => {
            tab.finger_down(plots, 300.0, 100.0)
            tab.finger_down(plots, 400.0, 100.0, finger: 2)
            tab.finger_move(plots, 537.0, 100.0, finger: 2)
            tab.cancel_touch()
          }
          :double_click => tab.double_click(plots)
          :wheel => tab.scroll_by(plots, 3000.0, 0.0)
          :overview => click_at(tab, css(".overview"), 700.0, 10.0)
          :keys => for key in ["-", ".", "0"] { tab.press_in("Zoom in", key) }
        }

        settle()
      },
    )

    expect shown(tab) != before
  }
}

type Move = drag | pinch | double_click | wheel | overview | keys

test "a firing on the first cursor counts, and one on the second doesn't" {
  set_time_limit(120s)
  time = first_session().recording.cells[0].times[0]
  tab = open_page()
  set_cursors(tab, words.clock(time), words.clock(time))
  expect count_shown(tab) == "0"
  tab.press_in("Second cursor", "shift+right")
  expect tab.texts(css(".count p")) == ["1 firing between the cursors"]
}

test "cursors round the whole hour count every firing" {
  set_time_limit(120s)
  tab = open_page()
  tab.click("Whole hour")
  tab.click("Put the cursors round the view")
  total = first_session().recording.cells.sum(cell => Int(cell.times.size))
  expect count_shown(tab) == total.with_commas()
}

test "a time that can't be read is explained, and moves nothing" {
  set_time_limit(120s)
  tab = open_page()
  set_cursors(tab, "10", "20")
  tab.type("To", "61:00")
  tab.press("enter")
  expect tab.is_visible(role(:alert)) and count_shown(tab) == count_by_hand(10_000, 20_000)
  tab.press("escape")
  expect tab.count(css(".count small")) == 0
  expect cursors_of(tab) == Span { from: 10_000, to: 20_000 }
}

test "a typed time that's past the other cursor pushes it along" {
  set_time_limit(120s)
  tab = open_page()
  for (field, typed, expected) in [
    ("From", "30:00", ("30:00.000", "30:00.000", "0")),
    ("To", "31:00", ("30:00.000", "31:00.000", "1,944")),
    ("To", "27:00", ("27:00.000", "27:00.000", "0")),
  ] {
    tab.type(field, typed)
    tab.press("tab")
    expect (tab.value("From"), tab.value("To"), count_shown(tab)) == expected
  }
}

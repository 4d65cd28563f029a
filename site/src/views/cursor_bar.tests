import test_tabs { BrowserTab, css }
import ../browsing { cursors_of, drag, open_page, screen_of, set_cursors }

with test_tabs

const bar = css(".cursor-bar")

// Whether the cursors' times, and their lines, are at these many pixels across.
fn are_cursors_at(tab: BrowserTab, from_x: F64, to_x: F64) -> Bool {
  (screen, span) = (screen_of(tab), cursors_of(tab))
  left = tab.bounding_box(bar).x
  lines = tab.bounding_boxes(css(".plots .line")).map(box => box.x - left)
  screen.x(F64(span.from)).is_near(from_x, 1.0)
    and screen.x(F64(span.to)).is_near(to_x, 1.0)
    and lines[0].is_near(from_x, 1.5)
    and lines[1].is_near(to_x, 1.5)
}

test "dragging along the bar places both cursors, and a click leaves them" {
  set_time_limit(120s)
  tab = open_page()
  drag(tab, bar, 700.0, 500.0)
  expect are_cursors_at(tab, 500.0, 700.0)
  drag(tab, bar, 100.0, 100.0)
  expect are_cursors_at(tab, 500.0, 700.0)
}

test "a handle doesn't jump when it's grabbed, and can pass the other" {
  set_time_limit(120s)
  tab = open_page()
  drag(tab, bar, 500.0, 700.0)
  drag(tab, bar, 706.0, 756.0)
  expect are_cursors_at(tab, 500.0, 750.0)
  drag(tab, bar, 495.0, 795.0)
  expect are_cursors_at(tab, 750.0, 800.0)
}

test "Escape or an interrupted touch puts the cursors back" {
  set_time_limit(120s)
  tab = open_page()
  before = cursors_of(tab)
  tab.point_at(bar, 600.0, 10.0)
  tab.pointer_down()
  tab.point_at(bar, 700.0, 10.0)
  expect cursors_of(tab) != before
  tab.press("escape")
  tab.point_at(bar, 750.0, 10.0)
  tab.pointer_up()
  expect cursors_of(tab) == before

  tab.finger_down(bar, 600.0, 10.0)
  tab.finger_move(bar, 700.0, 10.0)
  expect cursors_of(tab) != before
  tab.cancel_touch()
  expect cursors_of(tab) == before
}

test "the keys stop a cursor at the end of the hour" {
  set_time_limit(120s)
  tab = open_page()
  set_cursors(tab, "59:59.990", "59:59.999")
  tab.press_in("First cursor", "right")
  expect cursors_of(tab) == Span { from: hour, to: hour }
}

test "a time that's just been typed is kept when the other handle is dragged" {
  set_time_limit(120s)
  tab = open_page()
  drag(tab, bar, 500.0, 700.0)
  tab.type("From", "16:26")
  drag(tab, bar, 706.0, 756.0)
  expect tab.value("From") == "16:26.000"
  expect are_cursors_at(tab, screen_of(tab).x(986_000.0), 750.0)
}

type Gesture = drag_handle | drag_bar | click_handle | click_bar | call_off | nudge | click_plots

// `handle_x` is where the cursor's handle is. The clicks slip by a pixel, as real ones do.
fn make(tab: BrowserTab, gesture: Gesture, cursor: Cursor, handle_x: F64) {
  match gesture {
    :drag_handle => drag(tab, bar, handle_x, handle_x + 30.0)
    :drag_bar => drag(tab, bar, 400.0, 450.0)
    :click_handle => drag(tab, bar, handle_x, handle_x + 1.0)
    :click_bar => drag(tab, bar, 400.0, 401.0)
    :call_off => {
      tab.point_at(bar, 400.0, 10.0)
      tab.pointer_down()
      tab.point_at(bar, 450.0, 10.0)
      tab.press("escape")
      tab.pointer_up()
    }
    :nudge => tab.press_in(cursor.label, "right")
    :click_plots => drag(tab, css(".position"), 400.0, 401.0)
  }
}

test "going on to any gesture sets a typed time just as Enter does" {
  set_time_limit(300s)
  (field, typed, other, grip) =
    each(("From", "16:26", Cursor.second, 1_005_200.0), ("To", "16:50", Cursor.first, 989_800.0))

  tab = open_page()
  handle_x = screen_of(tab).x(grip)
  for gesture in Gesture.all {
    outcomes = [true, false].map(presses_enter => {
      set_cursors(tab, "16:30", "16:45")
      tab.type(field, typed)
      if presses_enter { tab.press("enter") }
      make(tab, gesture, other, handle_x)
      (gesture, cursors_of(tab))
    })

    expect outcomes[1] == outcomes[0]
  }
}

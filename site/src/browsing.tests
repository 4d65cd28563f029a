// What the page tests share.
import test_tabs { BrowserTab, TestColor, open_tab, wait }
import ./invent/session { Session, invent_session }
import ./views/colors { Color }

pub fn open_page() -> BrowserTab {
  tab = open_tab("/")
  tab.set_frame_rate(10)
  settle()
  tab
}

// Waits for the worker, and for anything that's sliding to arrive.
pub fn settle() { wait(1500ms) }

// The hour that the page starts with.
pub fn first_session() -> Session { invent_session(1) }

// A canvas rounds the colors of pixels that aren't opaque.
pub fn is_color(pixel: TestColor, color: Color) -> Bool {
  pixel.a > 0
    and (pixel.r - color.red).abs() + (pixel.g - color.green).abs() + (pixel.b - color.blue).abs() <= 9
}

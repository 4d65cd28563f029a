// Keeps a swipe that starts on a slider from choosing anything. The browser moves a thumb to a
// finger as soon as it lands. So each slider is tied to a var of its own, which `settle` passes on
// once it's clear that the finger isn't scrolling.
import browser
import ../rules/press { Press }

// The latest press on any slider.
var press = Press()

pub live intent = @press.intent

// These listen on the window, since a handler round a slider would take the pointer from it.
task watch_presses {
  window.on_pointerdown(event => {
    if event.target?.as<HTMLInputElement>()?.type == "range" { @press.start(plain(event)) }
  })

  window.on_pointermove(event => { @press.move(plain(event)) })
  window.on_pointerup(event => { @press.lift(plain(event)) })
  window.on_pointercancel(_ => @press.cancel())

  // A thumb can go on following a finger that's scrolling, right until the touch ends.
  loop {
    await Window.wait_for(["touchend", "touchcancel"])
    if @intent == :scroll { @press = Press() }
  }
}

fn plain(event: browser.PointerEvent) -> PointerEvent {
  PointerEvent {
    id: event.pointer_id,
    button: event.button,
    touch: event.pointer_type == "touch",
    pen: event.pointer_type == "pen",
    client_x: event.client_x,
    client_y: event.client_y,
  }
}

// Call this whenever the thumbs or `intent` change. It returns whether the thumbs are at a new
// choice, and puts them back if a swipe has moved them.
pub fn settle<T: Equal + Copy + Owned>(edit thumbs: T, chosen: T) -> Bool {
  if @intent == :scroll { thumbs = chosen }
  @intent != :unclear and thumbs != chosen
}

// A slider with one thumb, which goes from 0 to `max`.
pub view Slider(value: Int, max: Int, on.slide: Int, ...input) {
  var thumb = value

  task follow_value {
    restart on value

    @thumb = value
  }

  task follow_thumb {
    restart on @thumb, @intent

    if settle(edit @thumb, value) { on.slide(@thumb) }
  }

  <input type="range" min="0" max={max} value={edit @thumb} .../>
}

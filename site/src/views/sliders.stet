// Sliders on which a swipe only scrolls. Use these in place of the browser's and the widget's.
import browser
import widgets/range_slider { Range }
import ../screen/press { Press }

// A slider with one thumb, which goes from 0 to `max`.
pub view Slider(chosen: Int, max: Int, on.slide: Int, ...input) {
  var thumb = chosen

  <SwipeGuard thumbs={edit @thumb} chosen={chosen} on.slide={on.slide(value)}/>
  <input type="range" min="0" max={max} value={edit @thumb} .../>
}

// A slider with two thumbs.
pub view RangeSlider(
  chosen: Range,
  min: Int,
  max: Int,
  low_label: Str,
  high_label: Str,
  on.slide: Range,
  step: Int = 1,
  ...div,
) {
  var thumbs = chosen

  <SwipeGuard thumbs={edit @thumbs} chosen={chosen} on.slide={on.slide(value)}/>
  <range_slider.Slider
    low_label={low_label}
    high_label={high_label}
    min={min}
    max={max}
    step={step}
    value={edit @thumbs}
    ...
  />
}

// The browser moves a thumb to a finger as soon as it lands. So each slider is tied to a var of its
// own, which this passes on once it's clear that the finger isn't scrolling, and puts back if it
// is.
view SwipeGuard<T: Equal + Copy + Owned>(edit thumbs: T, chosen: T, on.slide: T) {
  task follow_choice {
    restart on chosen

    @thumbs = chosen
  }

  task follow_thumbs {
    restart on @thumbs, @intent

    if @intent == :scroll { @thumbs = chosen }
    if @intent != :unclear and @thumbs != chosen { on.slide(@thumbs) }
  }
}

// The latest press on any slider.
var press = Press()

live intent = @press.intent

// These listen on the window, since a handler round a slider would take the pointer from it.
task watch_presses {
  window.on_pointerdown(event => {
    if event.target?.as<HTMLInputElement>()?.type == "range" { @press.start(plain(event)) }
  })

  window.on_pointermove(event => { @press.move(plain(event)) })
  window.on_pointerup(event => { @press.lift(plain(event)) })
  window.on_pointercancel(_ => @press.cancel())

  // A thumb can go on following a finger that's scrolling, right until the touch ends.
  loop {
    await Window.wait_for(["touchend", "touchcancel"])
    if @intent == :scroll { @press = Press() }
  }
}

fn plain(event: browser.PointerEvent) -> PointerEvent {
  PointerEvent {
    id: event.pointer_id,
    button: event.button,
    touch: event.pointer_type == "touch",
    pen: event.pointer_type == "pen",
    client_x: event.client_x,
    client_y: event.client_y,
  }
}

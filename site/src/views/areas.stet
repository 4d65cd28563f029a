// Parts of the page that follow the pointer, and on which a swipe only scrolls.
import extra/gestures { Motion }
import ../screen/press { Press }

// A click, a tap or a drag picks a point. A drag may take that outside the area.
pub view PickArea(on.pick: PointerEvent, children: view(), ...div) {
  var press = Press()

  <div
    class="area"
    on.pointerdown={if @press.start(event) { on.pick(event) }}
    on.pointermove={if @press.move(event) { on.pick(event) }}
    on.pointerup={if @press.lift(event) { on.pick(event) }}
    on.pointercancel={@press.cancel()}
    // A menu that opens keeps the release of the mouse's button to itself.
    on.contextmenu={if not event.touch { @press.cancel() }}
    ...
  >
    children()
  </div>
}

// One move of a drag or a pinch, in an area that's `width` pixels wide.
pub data Pan { motion: Motion, width: F64 }

// A click or a tap, this share of the way across.
pub data Tap { share: F64, is_double: Bool }

// A drag or a pinch pans. However a press ends, `on.release` is called, with the tap if it was one.
pub view PanArea(on.pan: Pan, on.release: Tap?, children: view(), ...div) {
  var pointers = gestures.Pointers.new()
  var taps = gestures.Taps.new()

  // Only a lone pointer can be a swipe, so this is none once a second finger makes it a pinch.
  var lone_press: Press? = none

  fn start(event: PointerEvent) {
    @pointers.press(event)
    var press = Press()
    press.start(event)
    @lone_press = if @pointers.count() == 1 { press } else { none }
  }

  // `pointers` isn't told of a move until it's clear that the finger isn't scrolling.
  fn move(event: PointerEvent) {
    if edit @lone_press is some(press) and not press.move(event) { return }
    follow(event)
  }

  fn follow(event: PointerEvent) {
    if @pointers.move(event) is some(motion) { on.pan(Pan { motion, width: event.width }) }
  }

  fn lift(event: PointerEvent) {
    match @lone_press.take()?.intent {
      // It was no swipe after all, so `pointers` is told where the finger got to. It allows a tap
      // less slack than a Press does, so a finger that has slipped pans a little and doesn't tap.
      some(:unclear) => follow(event)
      some(:scroll) => @pointers.cancel(event)
      else => {}
    }

    if @pointers.lift(event) {
      on.release(Tap { share: event.x / event.width, is_double: @taps.is_double(event) })
    } else {
      on.release(none)
    }
  }

  fn cancel(event: PointerEvent) {
    @pointers.cancel(event)
    on.release(none)
  }

  <div
    class="area"
    on.pointerdown={if event.button == 0 { start(event) }}
    on.pointermove={move(event)}
    on.pointerup={lift(event)}
    on.pointercancel={cancel(event)}
    ...
  >
    children()
  </div>
}

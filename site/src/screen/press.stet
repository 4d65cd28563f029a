// What a press is for. A mouse acts as soon as it's down, but a finger or a pen may have come to
// scroll the page, so it does nothing until it has lifted or gone sideways.

// A finger may stray this many pixels and still tap. Chromium has decided by then whether to
// scroll, so a press that has become a drag isn't then taken for a swipe.
const slack = 15.0

pub type Intent = lifted | unclear | drag | scroll

// The latest press on some part of the page. `x` and `y` are where in the window it began.
pub type Press {
  pub readonly intent: Intent = :lifted,
  pointer: Int = 0,
  x: F64 = 0.0,
  y: F64 = 0.0,
}

pub fn Press.new() -> Press { Press {} }

// Returns whether to act on the press at once.
pub fn Press.start(edit self, event: PointerEvent) -> ignorable Bool {
  claim result == (event.button == 0 and not event.touch and not event.pen)
  claim if event.button == 0 {
    @intent == (if result { Intent.drag } else { Intent.unclear })
      and identical((@x, @y), (event.client_x, event.client_y))
  }

  if event.button != 0 { return false }
  intent = if event.touch or event.pen { Intent.unclear } else { Intent.drag }
  self = Press { intent, pointer: event.id, x: event.client_x, y: event.client_y }
  intent == :drag
}

// Returns whether the move is part of a drag.
pub fn Press.move(edit self, event: PointerEvent) -> ignorable Bool {
  // A pointer that only passes over does nothing, and nor does one that has begun to scroll.
  claim if old @intent is :lifted | :scroll { not result and identical(self, old self) }

  // A finger begins a drag only by going further across than up or down.
  claim if (result or @intent == :drag) and old @intent != :drag {
    (event.client_x - old @x).abs() > (event.client_y - old @y).abs()
  }

  if event.id != @pointer { return false }
  (across, down) = ((event.client_x - @x).abs(), (event.client_y - @y).abs())
  if @intent == :unclear and across.hypot(down) > slack {
    @intent = if across > down { :drag } else { :scroll }
  }

  @intent == :drag
}

// Returns whether it was a finger's tap, which has yet to be acted on.
pub fn Press.lift(edit self, event: PointerEvent) -> ignorable Bool {
  claim result == (old @intent == :unclear and event.id == old @pointer)

  if event.id != @pointer { return false }
  replace(edit @intent, :lifted) == :unclear
}

// The browser has taken the pointer over, and will tell no more of it.
pub fn Press.cancel(edit self) {
  claim @intent is :lifted | :scroll

  @intent = if @intent is :unclear | :scroll { :scroll } else { :lifted }
}

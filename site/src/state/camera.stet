// Which part of the hour is on the screen.
import extra/gestures { Motion }
import ../screen/viewport { Viewport, longest_view }
import ./motion { animate }

pub var viewport = Viewport(0.0, 40_000.0)

// Where the viewport will be once it stops. Buttons work from this, so that quick presses add up.
pub var goal = @viewport

pub fn jump(next: Viewport) {
  glide.stop()
  @viewport = next
  @goal = next
}

// A long way is covered by backing out until both ends are in sight, so that nobody gets lost.
pub action glide(next: Viewport) {
  restart if running

  @goal = next
  both = @viewport.joined(next)
  if both.length > 3.0 * max(@viewport.length, next.length) { await ease_to(both) }
  await ease_to(next)
}

fn ease_to(next: Viewport) {
  start = @viewport
  await animate(400ms, share => @viewport = start.toward(next, share))
}

// Follows a drag, a pinch or a turn of the wheel, over a plot that's this many pixels wide.
pub fn follow(motion: Motion, width: F64) {
  jump(@viewport.panned(-motion.dx / width).zoomed(motion.scale, motion.x / width))
}

pub fn zoom(scale: F64, share: F64 = 0.5) { glide(@goal.zoomed(scale, share)) }

pub fn show_hour() { glide(Viewport(0.0, longest_view)) }

// How far across the screen a time is, in percent.
pub fn percent(time: Int) -> F64 { 100.0 * @viewport.share_of(F64(time)) }

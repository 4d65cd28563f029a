// The playhead, which picks the moment that the track shows.
import ../rules/span { Span, Time, hour }
import ../screen/viewport { Viewport }
import ./camera
import ./lab
import ./sound

// Playing is at life's own speed, unless it would then cross the screen in less or more than this.
const quickest_crossing = 8000.0
const slowest_crossing = 60_000.0

// Once the playhead is this far across the screen, the plots move instead.
const furthest_share = 0.85

const last_moment = hour - 1

// This has fractions of a millisecond, since a frame of slow motion may be shorter than one.
pub var playhead = 0.0
pub var is_playing = false

var stop_at: Time = last_moment

pub live now: Time = @playhead.floor().to_int_clamped(0, last_moment)
pub live reading = lab.study.reading_at(@now)
pub live speed = camera.goal.length / camera.goal.length.clamp(quickest_crossing, slowest_crossing)

pub fn seek(time: Time) {
  @playhead = F64(min(time, last_moment))
  @stop_at = last_moment
}

pub fn pause() { @is_playing = false }

// Pauses with the playhead at this time, and centers the view on it if it's out of sight.
pub fn pause_at(time: Time) {
  pause()
  seek(time)
  if not camera.goal.shows(@playhead) {
    camera.glide(Viewport.centered(@playhead, camera.goal.length))
  }
}

// Playing always starts in sight.
pub fn toggle() {
  is_in_sight = camera.goal.shows(@playhead) and @now < last_moment
  if not @is_playing and not is_in_sight { seek(camera.goal.time_at(0.0)) }
  @stop_at = last_moment
  @is_playing = not @is_playing
}

// Plays the span once, and stops at its last moment.
pub fn play_through(span: Span) {
  seek(span.from)
  @stop_at = max(span.to - 1, span.from)
  @is_playing = true
}

// Zooms about the playhead, if that's in sight.
pub fn zoom(scale: F64) {
  camera.zoom(
    scale,
    share: if camera.goal.shows(@playhead) { camera.goal.share_of(@playhead) } else { 0.5 },
  )
}

task play {
  run while @is_playing

  var last_frame = await Window.next_frame()
  while @playhead < F64(@stop_at) {
    frame = await Window.next_frame()

    // A hidden tab gets no frames, so a long gap counts as a short one.
    if not camera.glide.running { advance(min(frame - last_frame, 100.0) * @speed) }
    last_frame = frame
  }

  @is_playing = false
}

fn advance(milliseconds: F64) {
  viewport = camera.viewport
  is_at_edge = furthest_share <= viewport.share_of(@playhead) <= 1.0
  if is_at_edge and @stop_at == last_moment {
    camera.jump(viewport.panned(milliseconds / viewport.length))
  }

  before = @now
  @playhead = min(@playhead + milliseconds, F64(@stop_at))
  sound.play(Span.between(before, @now))
}

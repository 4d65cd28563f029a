// The cursors' handles, in a bar above the plots, and their lines across the plots.
import ../rules/span { Span, Time, hour }
import ../screen/words
import ../state/camera
import ../state/cursors { Cursor }

// A press is on a cursor's handle, so many pixels from its line, or else on the bar at some time.
type Grip = handle(cursor: Cursor, offset: F64) | bar(Time)

// `before` is where the cursors were when the pointer began to move. It can't be noted at the
// press, since a field that the press takes the focus from has yet to set its time.
data Drag { pointer: Int, start_x: F64, grip: Grip, before: Span? = none }

// A press that moves fewer pixels than this is a click, which leaves the cursors alone.
const slack = 2.0

pub view CursorBar() {
  claim never uses cursors.place except [follow, call_off, nudge]

  var drag: Drag? = none
  var grabbed: Cursor? = none

  fn press(event: PointerEvent) {
    handle = @grabbed.take()
    if event.button != 0 or @drag is not none { return }

    grip = if handle is some(cursor) {
      Grip.handle(cursor, event.x - event.width * pinned_percent(cursor) / 100.0)
    } else {
      Grip.bar(camera.viewport.time_at(event.x / event.width))
    }

    @drag = Drag { pointer: event.id, start_x: event.x, grip }
  }

  // One cursor stays at the anchor, and the other follows the pointer.
  fn follow(event: PointerEvent) {
    held = @drag else return
    if held.pointer != event.id { return }
    if held.before is none and (event.x - held.start_x).abs() < slack { return }

    before = held.before else cursors.between
    (anchor, x) = match held.grip {
      :handle(:first, offset) => (before.to, event.x - offset)
      :handle(:second, offset) => (before.from, event.x - offset)
      :bar(time) => (time, event.x)
    }

    @drag = Drag { ..held, before }
    cursors.place(Span.between(anchor, camera.viewport.time_at((x / event.width).clamp(0.0, 1.0))))
  }

  fn call_off() {
    if @drag.take()?.before is some(before) { cursors.place(before) }
  }

  <div
    class="cursor-bar"
    tabindex="-1"
    on.pointerdown={press(event)}
    on.pointermove={follow(event)}
    on.pointerup={if @drag?.pointer == event.id { @drag = none }}
    on.pointercancel={if @drag?.pointer == event.id { call_off() }}
    on.keydown.escape={call_off()}
  >
    <Between class="reach"><span>{cursors.firings.with_noun("firing", "firings")}</span></Between>
    for cursor in Cursor.all {
      <Handle cursor={cursor} on.pointerdown={@grabbed = cursor}/>
    }
  </div>
}

view Handle(cursor: Cursor, ...div) {
  live time = cursors.time_of(cursor)

  <div
    class="handle {cursor.name}"
    class.away={not camera.viewport.shows(F64(@time))}
    style.left="{pinned_percent(cursor)}%"
    role="slider"
    tabindex="0"
    aria-label={cursor.label}
    aria-valuemin="0"
    aria-valuemax={hour}
    aria-valuenow={@time}
    aria-valuetext={words.clock(@time)}
    on.keydown={nudge(cursor, event)}
    ...
  ></div>
}

// An arrow key moves a cursor by a hundredth of the screen, or with Shift by one millisecond.
fn nudge(cursor: Cursor, event: KeyEvent) {
  step = if event.shift { 1 } else { (camera.viewport.length / 100.0).to_int_clamped(1, hour) }
  match event.key {
    "ArrowLeft" | "ArrowDown" => cursors.move(cursor, cursors.time_of(cursor) - step)
    "ArrowRight" | "ArrowUp" => cursors.move(cursor, cursors.time_of(cursor) + step)
    else => return
  }

  event.prevent_default()
  event.stop_propagation()
}

// The handle of a cursor that's off the screen waits at the edge, where it can still be grabbed.
fn pinned_percent(cursor: Cursor) -> F64 {
  camera.percent(cursors.time_of(cursor)).clamp(0.0, 100.0)
}

view Between(children: view(), ...div) {
  live left = pinned_percent(:first)

  <div style.left="{@left}%" style.width="{pinned_percent(:second) - @left}%" ...>children()</div>
}

pub view CursorLines() {
  <Between class="shade">""</Between>
  for cursor in Cursor.all {
    time = cursors.time_of(cursor)
    if camera.viewport.shows(F64(time)) {
      <div class="line" style.left="{camera.percent(time)}%"></div>
    }
  }
}

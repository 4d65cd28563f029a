// The cursors' handles, in a bar above the plots, and their lines across the plots.
import ../rules/span { Span, Time, hour }
import ../rules/words
import ../state/camera
import ../state/cursors { Cursor }

// A drag keeps one cursor at `anchor`, and moves the other. `offset` is how many pixels from its
// line a handle was grabbed.
data Drag { pointer: Int, anchor: Time, start_x: F64, offset: F64, before: Span }

// A press that moves fewer pixels than this is a click, which leaves the cursors alone.
const slack = 2.0

pub view CursorBar() {
  var drag: Drag? = none
  var grabbed: Cursor? = none

  fn press(event: PointerEvent) {
    handle = @grabbed.take()
    if event.button != 0 or @drag is not none { return }

    (anchor, offset) = if handle is some(cursor) {
      (cursors.time_of_other(cursor), event.x - event.width * pinned_percent(cursor) / 100.0)
    } else {
      (camera.viewport.time_at(event.x / event.width), 0.0)
    }

    @drag = Drag { pointer: event.id, anchor, start_x: event.x, offset, before: cursors.between }
  }

  fn follow(event: PointerEvent) {
    held = @drag else return
    if held.pointer != event.id { return }
    if cursors.between == held.before and (event.x - held.start_x).abs() < slack { return }

    share = ((event.x - held.offset) / event.width).clamp(0.0, 1.0)
    cursors.place(Span.between(held.anchor, camera.viewport.time_at(share)))
  }

  fn call_off() {
    if @drag.take() is some(held) { cursors.place(held.before) }
  }

  <div
    class="cursor-bar"
    tabindex="-1"
    on.pointerdown={press(event)}
    on.pointermove={follow(event)}
    on.pointerup={if @drag?.pointer == event.id { @drag = none }}
    on.pointercancel={if @drag?.pointer == event.id { call_off() }}
    on.keydown.escape={call_off()}
  >
    <Between class="reach"><span>{cursors.firings.with_noun("firing", "firings")}</span></Between>
    for cursor in Cursor.all {
      <Handle cursor={cursor} on.pointerdown={@grabbed = cursor}/>
    }
  </div>
}

view Handle(cursor: Cursor, ...div) {
  live time = cursors.time_of(cursor)

  <div
    class="handle {cursor.name}"
    class.away={not camera.viewport.shows(F64(@time))}
    style.left="{pinned_percent(cursor)}%"
    role="slider"
    tabindex="0"
    aria-label={cursor.label}
    aria-valuemin="0"
    aria-valuemax={hour}
    aria-valuenow={@time}
    aria-valuetext={words.clock(@time)}
    on.keydown={nudge(cursor, event)}
    ...
  ></div>
}

// An arrow key moves a cursor by a hundredth of the screen, or with Shift by one millisecond.
fn nudge(cursor: Cursor, event: KeyEvent) {
  step = if event.shift { 1 } else { (camera.viewport.length / 100.0).to_int_clamped(1, hour) }
  match event.key {
    "ArrowLeft" | "ArrowDown" => cursors.move(cursor, cursors.time_of(cursor) - step)
    "ArrowRight" | "ArrowUp" => cursors.move(cursor, cursors.time_of(cursor) + step)
    else => return
  }

  event.prevent_default()
  event.stop_propagation()
}

// The handle of a cursor that's off the screen waits at the edge, where it can still be grabbed.
fn pinned_percent(cursor: Cursor) -> F64 {
  camera.percent(cursors.time_of(cursor)).clamp(0.0, 100.0)
}

view Between(children: view(), ...div) {
  live left = pinned_percent(:first)

  <div style.left="{@left}%" style.width="{pinned_percent(:second) - @left}%" ...>children()</div>
}

pub view CursorLines() {
  <Between class="shade">""</Between>
  for cursor in Cursor.all {
    time = cursors.time_of(cursor)
    if camera.viewport.shows(F64(time)) {
      <div class="line" style.left="{camera.percent(time)}%"></div>
    }
  }
}

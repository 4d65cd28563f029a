// How many firings lie between the cursors, and fields that put the cursors at exact times.
import icons { Icon }
import ../screen/words
import ../state/cursors { Cursor }
import ../state/lab
import ../state/visits
import ./icon_button { IconButton }

pub view Count() {
  claim never uses cursors.place except [TimeField, visits.bracket_view]

  <div class="count" role="group" aria-label="Between the cursors">
    <p>
      <strong>{cursors.firings.with_commas()}</strong>
      <span>
        if cursors.firings == 1 { " firing" } else { " firings" }
        " between the cursors"
      </span>
    </p>
    <div class="times">
      <TimeField cursor={:first} label="From"/>
      <span aria-hidden="true">"to"</span>
      <TimeField cursor={:second} label="To"/>
      <IconButton label="Put the cursors round the view" on.click={visits.bracket_view()}>
        <Icon name={icons.move_horizontal}/>
      </IconButton>
    </div>
  </div>
}

view TimeField(cursor: Cursor, label: Str) {
  claim never uses cursors.place except [apply]

  var draft = ""
  var is_wrong = false

  task follow_cursor {
    restart on cursors.time_of(cursor), lab.arrivals

    reset()
  }

  fn reset() {
    @draft = words.clock(cursors.time_of(cursor))
    @is_wrong = false
  }

  fn apply() {
    time = words.parse_clock(@draft) else {
      @is_wrong = true
      return
    }

    cursors.move(cursor, time)
    reset()
  }

  <input
    aria-label={label}
    aria-invalid={@is_wrong}
    autocomplete="off"
    value={edit @draft}
    on.change={apply()}
    on.keydown.escape={reset()}
  />
  if @is_wrong {
    <small role="alert">"Type a time from 0:00 to 60:00, such as 12:03.250."</small>
  }
}

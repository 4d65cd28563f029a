// The keyboard's shortcuts. The arrow keys and Space are left to whatever has the focus.
import widgets/shortcuts { Command }
import ./camera
import ./cursors
import ./lab
import ./lineup
import ./player
import ./sound
import ./visits

pub table Shortcut | keys: Str | label: Str {
  play             | "p"       | "Play or pause"
  zoom_in          | "plus"    | "Zoom in"
  zoom_out         | "-"       | "Zoom out"
  whole_hour       | "0"       | "Show the whole hour"
  earlier          | ","       | "Move earlier"
  later            | "."       | "Move later"
  next_run         | "r"       | "Next run"
  previous_run     | "shift+r" | "Previous run"
  next_sweep       | "s"       | "Next sweep"
  previous_sweep   | "shift+s" | "Previous sweep"
  cell_above       | "k"       | "Cell above"
  cell_below       | "j"       | "Cell below"
  ignore           | "i"       | "Ignore the chosen cell, or hear it again"
  bracket_view     | "c"       | "Put the cursors round the view"
  to_cursor        | "g"       | "Pause at the first cursor"
  sound            | "m"       | "Sound on or off"
  help             | "?"       | "Help"
}

pub const all = Shortcut.all.map(id => Command { id, label: id.label, keys: id.keys })

// Some keyboards need Shift for a plus sign, which counts as another shortcut.
const shifted_plus = Command { id: Shortcut.zoom_in, label: "", keys: "shift+plus" }

pub var is_help_open = false

var listener = shortcuts.Listener()

pub fn show_help(is_open: Bool) { @is_help_open = is_open }

pub fn press(event: KeyEvent) {
  if @listener.press(event, all + [shifted_plus]) is some(shortcut) { obey(shortcut) }
}

fn obey(shortcut: Shortcut) {
  // Only the keys that go to a run or a sweep, or that bracket the view, move the cursors.
  claim if shortcut is not :next_run | :previous_run | :next_sweep | :previous_sweep
      | :bracket_view {
    cursors.place never called
  }

  match shortcut {
    :play => player.toggle()
    :zoom_in => player.zoom(3.0)
    :zoom_out => player.zoom(1.0 / 3.0)
    :whole_hour => camera.show_hour()
    :earlier => camera.glide(camera.goal.panned(-0.5))
    :later => camera.glide(camera.goal.panned(0.5))
    :next_run => visits.visit_next(:run)
    :previous_run => visits.visit_previous(:run)
    :next_sweep => visits.visit_next(:sweep)
    :previous_sweep => visits.visit_previous(:sweep)
    :cell_above => lineup.choose_next(-1)
    :cell_below => lineup.choose_next(1)
    :ignore => lab.toggle_cell(lineup.chosen)
    :bracket_view => visits.bracket_view()
    :to_cursor => player.pause_at(cursors.time_of(:first))
    :sound => sound.toggle()
    :help => @is_help_open = true
  }
}

// Going to a run or a sweep.
import ../rules/span { Span }
import ../screen/viewport { Viewport }
import ./camera
import ./cursors
import ./lab
import ./player

pub type Sight = run | sweep

// Brings the span into view, puts the cursors at its ends, and plays it.
pub fn visit(span: Span) {
  camera.glide(Viewport.around(span))
  cursors.place(span)
  player.play_through(span)
}

// The same, from further down the page.
pub fn visit_from_below(span: Span) {
  visit(span)
  reveal_plots()
}

// Puts the cursors round the view.
pub fn bracket_view() { cursors.place(camera.goal.span()) }

pub fn reveal_plots() { Window.scroll_into_view("bench") }

// "Next" and "previous" are counted from the playhead, unless the person has panned away from it.
live here = if camera.goal.shows(player.playhead) { player.now } else { camera.goal.time_at(0.5) }

pub fn next(sight: Sight) -> Span? { spans_of(sight).first_where(span => span.from > @here) }

pub fn previous(sight: Sight) -> Span? { spans_of(sight).last_where(span => span.to <= @here) }

pub fn visit_next(sight: Sight) {
  if next(sight) is some(span) { visit(span) }
}

pub fn visit_previous(sight: Sight) {
  if previous(sight) is some(span) { visit(span) }
}

fn spans_of(sight: Sight) -> List<Span> {
  match sight {
    :run => lab.study.runs.map(run => run.span)
    :sweep => lab.study.sweeps.map(sweep => sweep.span)
  }
}

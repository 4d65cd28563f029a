must only panic explicitly

import widgets/tooltips
import ./state/commands
import ./state/cursors
import ./state/lab
import ./state/placement { Placement }
import ./state/tour
import ./state/visits
import ./views/count { Count }
import ./views/cursor_bar { CursorBar }
import ./views/guide { Guide }
import ./views/help { Help }
import ./views/masthead { Masthead }
import ./views/notebook { Notebook }
import ./views/overview { Overview }
import ./views/readout { Readout }
import ./views/recipe { Recipe }
import ./views/scene { Scene }
import ./views/timeline { Timeline }
import ./views/toolbar { Toolbar }
import ./views/trial { Trial }

// Nothing moves the cursors but their own controls, a visit to a run or a sweep, and the tour.
claim never uses Placement.new except [cursors.place]

claim never uses cursors.place except [
  CursorBar,
  Count,
  visits.bracket_view,
  visits.visit,
  tour.go_to,
]

// Those in turn answer only to their buttons and keys, or to a new rat.
claim never uses visits.bracket_view except [Count, commands.press]
claim never uses visits.visit except [Toolbar, Trial, Notebook, commands.press, tour.go_to]
claim never uses tour.go_to except [Guide, tour.begin_with_each_rat]

// Views that mustn't move the cursors claim so too. The checker takes any view's own handler for
// the Guide's, so one that has such handlers excepts the Guide, and claims that it never draws it.

task meet_first_rat { lab.meet_next_rat() }

view Page() {
  <main class="dark" on.keydown={if lab.is_ready { commands.press(event) }}>
    <Masthead/>
    if lab.is_ready {
      <Guide/>
      <section id="bench" class="bench" aria-label="The recording">
        <Scene/>
        <Readout/>
        <Toolbar/>
        <Overview/>
        <Timeline/>
        <Count/>
      </section>
      <Recipe/>
      <Trial key={lab.arrivals}/>
      <Notebook/>
    } else {
      <p class="waiting" role="status">
        <span class="spinner"></span>"The rat is running its hour…"
      </p>
    }
    if commands.is_help_open { <Help on.close={commands.show_help(false)}/> }
    <tooltips.Tooltips/>
  </main>
}

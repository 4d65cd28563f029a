import widgets/tooltips
import ./state/lab
import ./views/count { Count }
import ./views/guide { Guide }
import ./views/masthead { Masthead }
import ./views/notebook { Notebook }
import ./views/overview { Overview }
import ./views/readout { Readout }
import ./views/recipe { Recipe }
import ./views/scene { Scene }
import ./views/timeline { Timeline }
import ./views/toolbar { Toolbar }
import ./views/trial { Trial }

task meet_first_rat { lab.meet_next_rat() }

view Page() {
  <main class="dark">
    <Masthead/>
    if lab.is_ready {
      <Guide/>
      <section id="bench" class="bench" aria-label="The recording">
        <Scene/>
        <Readout/>
        <Toolbar/>
        <Overview/>
        <Timeline/>
        <Count/>
      </section>
      <div class="workshop">
        <Recipe/>
        <Trial key={lab.rat}/>
      </div>
      <Notebook/>
    } else {
      <p class="waiting" role="status">
        <span class="spinner"></span>"The rat is running its hour…"
      </p>
    }
    <tooltips.Tooltips/>
  </main>
}

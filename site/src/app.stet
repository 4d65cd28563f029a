import widgets/tooltips
import ./rules/study { Choices }
import ./state/lab
import ./state/tour
import ./views/count { Count }
import ./views/guide { Guide }
import ./views/overview { Overview }
import ./views/readout { Readout }
import ./views/recipe { Recipe }
import ./views/scene { Scene }
import ./views/timeline { Timeline }
import ./views/toolbar { Toolbar }

task meet_first_rat {
  await lab.load(1, Choices {})
  tour.begin()
}

view Page() {
  <main class="dark">
    <header class="masthead">
      <hgroup>
        <h1>"Cells That Mark Places"</h1>
        <p>"One invented hour in a rat's brain: forty cells, and a track three meters long."</p>
      </hgroup>
    </header>
    if lab.is_ready {
      <Guide/>
      <section class="bench" aria-label="The recording">
        <Scene/>
        <Readout/>
        <Toolbar/>
        <Overview/>
        <Timeline/>
        <Count/>
      </section>
      <div class="workshop">
        <Recipe/>
      </div>
    } else {
      <p class="waiting" role="status">
        <span class="spinner"></span>"The rat is running its hour…"
      </p>
    }
    <tooltips.Tooltips/>
  </main>
}

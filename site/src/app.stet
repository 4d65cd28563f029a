import ./rules/lanes { Order }
import ./rules/study { Choices }
import ./state/lab
import ./state/lineup
import ./views/raster { Raster }

task meet_first_rat { await lab.load(1, Choices {}) }

view Page() {
  <main class="dark">
    <header class="masthead">
      <hgroup>
        <h1>"Cells That Mark Places"</h1>
        <p>"One invented hour in a rat's brain: forty cells, and a track three meters long."</p>
      </hgroup>
    </header>
    if lab.is_ready {
      <section class="bench" aria-label="The recording">
        <div class="toolbar">
          <div class="segmented" role="group" aria-label="Order of the lanes">
            for order in Order.all {
              <button aria-pressed={lineup.order == order} on.click={lineup.sort(order)}>
                {order.label}
              </button>
            }
          </div>
        </div>
        <Raster/>
      </section>
    } else {
      <p class="waiting" role="status">
        <span class="spinner"></span>"The rat is running its hour…"
      </p>
    }
  </main>
}

// The stops of the tour, and the words for the one that's open.
import widgets/tabs
import ../state/lab
import ../state/tour { Stop }

pub view Guide() {
  <div class="guide">
    <tabs.Tabs
      id="tour"
      aria-label="Tour"
      items={Stop.all}
      selected={tour.stop}
      on.select={tour.go_to(value)}
    >
      view label(stop) {
        // A tab that's already open isn't selected again, so a click on it is heard here.
        <span role="presentation" on.click={if stop == tour.stop { tour.go_to(stop) }}>
          <b aria-hidden="true">"{Int(stop) + 1}"</b>
          {stop.label}
        </span>
      }
    </tabs.Tabs>
    <tabs.Panel id="tour" class="caption">
      if tour.stop == :sweep and lab.study.sweeps.is_empty() {
        "No sweep can be made out with so little. Give the decoder more cells or more runs, below."
      } else {
        {tour.caption(tour.stop)}
      }
    </tabs.Panel>
  </div>
}

// The stops of the tour, and the words for the one that's open.
import widgets/tabs
import ../state/lab
import ../state/tour { Stop }

pub view Guide() {
  <div class="guide">
    // A tab that's already open isn't selected again, and its click never reaches the row. So the
    // row listens for the keys that press it, and its label for a click.
    <tabs.Tabs
      id="tour"
      aria-label="Tour"
      items={Stop.all}
      selected={tour.stop}
      on.select={tour.go_to(value)}
      on.keydown={if event.key is "Enter" | " " { tour.go_to(tour.stop) }}
    >
      view label(stop) {
        <span
          class="label"
          role="presentation"
          on.click={if stop == tour.stop { tour.go_to(stop) }}
        >
          <b aria-hidden="true">"{Int(stop) + 1}"</b>
          {stop.label}
        </span>
      }
    </tabs.Tabs>
    <tabs.Panel id="tour" class="caption">
      <p>
        if not lab.uses_everything {
          <strong>
            "You're using fewer runs or cells, so the plots may differ from these words."
          </strong>
          " "
        }
        if tour.stop == :sweep and lab.study.sweeps.is_empty() {
          "No sweep can be made out with so little. Give the decoder more cells or more runs, below."
        } else {
          {tour.caption}
        }
      </p>
      if not lab.uses_everything {
        <button class="small" disabled={lab.is_awaiting_rat} on.click={tour.use_everything()}>
          "Use everything"
        </button>
      }
    </tabs.Panel>
  </div>
}

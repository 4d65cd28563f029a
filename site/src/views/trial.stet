// How well the decoder does, and controls that give it less to go on.
import widgets/range_slider { Range }
import ../rules/choices { Choices }
import ../rules/hearing { Hearing }
import ../screen/highlights { runs_before_gate }
import ../screen/words
import ../state/lab
import ../state/visits
import ./along_track { AlongTrack }
import ./bars { UnreadKey }
import ./miss_bars { MissBars, top_for }
import ./sliders { RangeSlider, Slider }

pub view Trial() {
  live runs = Range { low: lab.wanted_choices.first_run, high: lab.wanted_choices.last_run }
  live cell_count = lab.wanted_hearing.count()

  fn choose_runs(runs: Range) {
    lab.choose(Choices { ..lab.wanted_choices, first_run: runs.low, last_run: runs.high })
  }

  <section class="panel trial" aria-labelledby="trial-title">
    <header>
      <h2 id="trial-title">"How well can the place be read?"</h2>
      if lab.is_working {
        <span class="spinner" role="status" aria-label="Working"></span>
      }
    </header>
    <div class="overall">
      <Score/>
      // These are about the rat on show, so they wait while another is on its way.
      <fieldset disabled={lab.is_awaiting_rat} aria-label="What the decoder is given">
        <div class="choices">
          <span>
            if @runs.low == @runs.high {
              "Maps from run {@runs.low}"
            } else {
              "Maps from runs {@runs.low} to {@runs.high}"
            }
          </span>
          <RangeSlider
            aria-label="Runs that the maps are built from"
            low_label="First run"
            high_label="Last run"
            min={1}
            max={lab.study.runs.size}
            chosen={@runs}
            on.slide={choose_runs(value)}
          />
          <span>"Listening to {@cell_count.with_noun("cell", "cells")}"</span>
          <Slider
            aria-label="Cells to listen to"
            max={lab.cells.size}
            chosen={@cell_count}
            on.slide={lab.hear(Hearing.first(value))}
          />
        </div>
        if @cell_count < 2 {
          <p role="status">
            "The decoder compares cells with one another, so it needs at least two."
          </p>
        }
        <div class="presets">
          <button class="small" on.click={lab.choose_preset(runs_before_gate(lab.study))}>
            "Before the gate opened"
          </button>
          <button class="small" on.click={lab.choose_preset(1)}>"Just the first run"</button>
          <button class="small" on.click={lab.choose_everything()}>"Everything"</button>
        </div>
      </fieldset>
    </div>
    <AlongTrack/>
  </section>
}

view Score() {
  live overall = lab.score.overall
  live bars = lab.score.reports.map(report => report.summary)

  fn visit_run(event: PointerEvent) {
    last = lab.study.runs.size - 1
    if last < 0 { return }
    i = (F64(last + 1) * event.x / event.width).floor().to_int_clamped(0, last)
    visits.visit_from_below(lab.study.runs[i].span)
  }

  <dl class="score">
    <div>
      <dt>"average miss in runs"</dt>
      <dd>
        if @overall.miss is some(miss) { {words.centimeters(miss)} } else { "none" }
      </dd>
    </div>
    <div><dt>"of running time read"</dt><dd>"{@overall.percent_read}%"</dd></div>
    <div><dt>"sweeps found in rests"</dt><dd>{lab.study.sweeps.size}</dd></div>
  </dl>
  <figure>
    <figcaption>
      <span>"Average miss in each run"</span>
      if @bars.any(bar => bar.is_unread()) { <UnreadKey/> }
      <span>"0 to {words.centimeters(top_for(@bars))}"</span>
    </figcaption>
    <div class="misses" role="presentation" on.click={visit_run(event)}>
      <MissBars bars={@bars} label="The average miss in each run"/>
    </div>
  </figure>
}

// The playhead's moment in words and figures.
import ../rules/span { Time }
import ../rules/study { Activity, Study }
import ../rules/track
import ../screen/words
import ../state/lab
import ../state/player
import ./hues

pub view Readout() {
  live activity = lab.study.activity_at(player.now)

  <div class="readout" role="group" aria-label="At the playhead">
    <p><time>{words.clock(player.now)}</time><span>{describe(lab.study, player.now)}</span></p>
    <dl>
      <div><dt>"The rat is at"</dt><dd>{words.centimeters(lab.route.at(player.now))}</dd></div>
      <div>
        <dt>"Its cells say"</dt>
        if player.reading is some(reading) {
          <dd style.color="{hues.color_of_bin(track.bin_of(reading.best))}">
            {words.centimeters(reading.place())}
          </dd>
        } else {
          <dd class="muted">"nothing"</dd>
        }
      </div>
    </dl>
    <small>{source_of(@activity)}</small>
  </div>
}

fn describe(study: Study, time: Time) -> Text {
  match study.activity_at(time) {
    :running(i) => "Run {i + 1}, {study.runs[i].heading.label.lower_ascii()}"
    :sweeping(i) => "Sweep {i + 1}, {study.sweeps[i].kind.label}"
    :resting => "Resting"
  }
}

// Says which maps the moment is read with.
fn source_of(activity: Activity) -> Text {
  (run_count, choices) = (lab.study.maps.runs.size, lab.study.choices)
  is_left_out = activity is :running(i) and choices.has_run(i + 1)
  if is_left_out and run_count == 1 { return "There's no other run to build maps from." }

  runs = if is_left_out {
    (run_count - 1).with_noun("other run", "other runs")
  } else {
    run_count.with_noun("run", "runs")
  }

  if lab.hearing.has_all() { return "Read with maps from {runs}." }
  "Read with {lab.hearing.count().with_noun("cell's", "cells'")} maps from {runs}."
}

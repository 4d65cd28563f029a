// Where on the track the reading misses, and a stretch to compare with the rest.
import widgets/range_slider { Range }
import ../rules/misses { Summary, along_track, split_by }
import ../rules/stretch { TrackStretch }
import ../rules/track { bin_length, track_length }
import ../screen/words { centimeters }
import ../state/cursors
import ../state/lab
import ./bars { UnreadKey }
import ./guide { Guide }
import ./miss_bars { MissBars, top_for }
import ./sliders { RangeSlider }

const track_centimeters = track_length / 10

pub view AlongTrack() {
  // app.stet says why this takes two claims.
  claim never uses cursors.place except [Guide]
  claim never uses Guide

  var ends = Range { low: 100, high: 200 }

  live stretch = TrackStretch { west: @ends.low, east: @ends.high }
  live split = split_by(lab.score.steps, @stretch)
  live without_its_cells = lab.wanted_hearing.ignoring(@stretch.cells(lab.study.favorites))

  <div class="along-track">
    <Chart stretch={@stretch}/>
    <fieldset disabled={lab.is_awaiting_rat} aria-label="The stretch">
      <RangeSlider
        aria-label="Ends of the stretch"
        low_label="West end of the stretch"
        high_label="East end of the stretch"
        min={0}
        max={track_centimeters}
        step={bin_length / 10}
        chosen={@ends}
        on.slide={@ends = value}
      />
      <span>"Stretch from {@stretch.west} to {@stretch.east} cm"</span>
      <button
        class="small"
        disabled={@without_its_cells == lab.wanted_hearing}
        on.click={lab.hear(@without_its_cells)}
      >
        "Ignore its cells"
      </button>
    </fieldset>
    <div class="lines" role="status">
      <p>"In the stretch: {describe(@split.inside)}"</p>
      <p>"Elsewhere: {describe(@split.elsewhere)}"</p>
    </div>
  </div>
}

fn describe(summary: Summary) -> Text {
  if summary.step_count == 0 { return "no running" }
  miss = summary.miss else return "nothing read"
  "{centimeters(miss)} average miss, {summary.percent_read}% read"
}

view Chart(stretch: TrackStretch) {
  live bars = along_track(lab.score.steps)

  <figure>
    <figcaption>
      <span>"Average miss along the track"</span>
      <span>"0 to {centimeters(top_for(@bars))}"</span>
    </figcaption>
    <p class="keys">
      <span><i class="outline"></i>"the stretch"</span>
      <span><i class="hatched"></i>"no running"</span>
      <UnreadKey/>
    </p>
    <div class="chart">
      <MissBars bars={@bars} label="The average miss along the track"/>
      <div
        class="stretch outline"
        style.left="{percent(stretch.west)}%"
        style.right="{100.0 - percent(stretch.east)}%"
      ></div>
    </div>
    <div class="scale" aria-hidden="true">
      <span>"0"</span><span>"100"</span><span>"200"</span><span>"300 cm"</span>
    </div>
  </figure>
}

// How far along the track a place is, given in centimeters.
fn percent(place: Int) -> F64 { 100.0 * F64(place) / F64(track_centimeters) }

// Picks the moments and the cell that make the clearest examples.
must not panic

import ../rules/span { Span, second }
import ../rules/study { Study }
import ../rules/sweeps { Sweep }
import ../rules/track { Route, gate_opens }

// A run to the far end and the run back.
pub data Lap { out: Span, back: Span }

pub fn Lap.span(self) -> Span { Span.between(@out.from, @back.to) }

// A brisk lap of the whole track, and if possible one with two sweeps in the rest at its far end.
pub fn clear_lap(study: Study, route: Route) -> Lap? {
  laps = full_laps(study, route)
  laps.first_where(lap => study.sweeps.count(sweep => lap.span().holds(sweep.span)) >= 2)
    else laps.first()
}

fn full_laps(study: Study, route: Route) -> List<Lap> {
  var laps = List<Lap>()
  for i in 1..study.runs.size {
    (out, back) = (study.runs[i - 1], study.runs[i])
    is_full = min(out.distance(route), back.distance(route)) > 2500
    is_brisk = back.span.to - out.span.from < 30 * second
    if out.heading == :east and is_full and is_brisk {
      laps.push(Lap { out: out.span, back: back.span })
    }
  }

  laps
}

// The first sweep from `time` on that crosses most of the track, or else the longest of all.
pub fn clear_sweep(study: Study, time: Int) -> Sweep? {
  study.sweeps.first_where(
    sweep => sweep.span.from >= time and (sweep.to - sweep.from).abs() > 2000
  ) else study.sweeps.max_by(sweep => (sweep.to - sweep.from).abs())
}

// How many runs the rat made while the gate was shut.
pub fn runs_before_gate(study: Study) -> Size {
  claim result <= study.runs.size
  claim every i in 0..result { study.runs[i].span.to <= gate_opens }
  claim if study.runs.get(result) is some(next) { next.span.to > gate_opens }

  study.runs.find_where(run => run.span.to > gate_opens) else study.runs.size
}

const past_the_bridge = 1700

// A cell that likes the middle of the track, and if possible in both directions.
pub fn middle_cell(study: Study) -> Size? {
  study.favorites.find_min_by(favorite => {
    found = favorite else return (2, 0)
    (
      if found.direction == :both { 0 } else { 1 },
      (track.middle_of(found.bin()) - past_the_bridge).abs(),
    )
  })
}

// Of the cells with no favorite place, the one that fires most.
pub fn busiest_placeless_cell(study: Study) -> Size? {
  List<Size>
    .filled_by(study.favorites.size, cell => cell)
    .filter(cell => study.favorites[cell] is none)
    .max_by(cell => study.maps.firing_count(cell))
}

// The rows of the three tables. They are numbered from 1, and are in milliseconds and millimeters.
must not panic

import fields
import ../rules/hearing { Hearing }
import ../rules/misses { Score }
import ../rules/recording { Recording }
import ../rules/span { Span, Time, hour }
import ../rules/study { Study }
import ../rules/track { Distance, Place, middle_of }
import ../rules/train { count_firings, most_cells }

pub type CellNumber = Int where 1 <= it <= most_cells

pub data CellRow {
  number: CellNumber,
  is_heard: Bool,
  favorite: Place?,
  direction: Text,
  top_rate: F64,
  in_hour: Int,
  between_cursors: Int,
}

pub CellRow is fields.Fields

// `hearing` is the one that was last asked for, which the study may not have caught up with.
pub fn cell_rows(
  recording: Recording,
  study: Study,
  hearing: Hearing,
  cursors: Span,
) -> List<CellRow> {
  require study.favorites.size == recording.cells.size

  // The column adds up to the count that's shown beside the plots.
  claim result.sum(row => row.between_cursors) == count_firings(recording.cells, cursors)

  var rows = List<CellRow>()
  for cell, train in recording.cells {
    favorite = study.favorites[cell]
    rows.push(CellRow {
      number: cell + 1,
      is_heard: hearing.has(cell),
      favorite: favorite.map(found => middle_of(found.bin())),
      direction: favorite?.direction.label else "None",
      top_rate: study.maps.top_rate(cell),
      in_hour: train.times.size,
      between_cursors: train.count(cursors),
    })
  }

  rows
}

pub data RunRow {
  number: Int,
  start: Time,
  length: Time,
  direction: Text,
  distance: Distance,
  firings: Int,
  miss: Distance?,
} where start + length <= hour

pub RunRow is fields.Fields

pub fn RunRow.span(self) -> Span { Span { from: @start, to: @start + @length } }

pub fn run_rows(recording: Recording, score: Score) -> List<RunRow> {
  List.filled_by(score.reports.size, i => {
    run = score.reports[i].run
    RunRow {
      number: i + 1,
      start: run.span.from,
      length: run.span.length(),
      direction: run.heading.label,
      distance: run.distance(recording.route),
      firings: count_firings(recording.cells, run.span),
      miss: score.reports[i].summary.miss,
    }
  })
}

pub data SweepRow {
  number: Int,
  start: Time,
  length: Time,
  kind: Text,
  from: Place,
  to: Place,
  speed: F64,
} where start + length <= hour

pub SweepRow is fields.Fields

pub fn SweepRow.span(self) -> Span { Span { from: @start, to: @start + @length } }

pub fn sweep_rows(study: Study) -> List<SweepRow> {
  List.filled_by(study.sweeps.size, i => {
    sweep = study.sweeps[i]
    SweepRow {
      number: i + 1,
      start: sweep.span.from,
      length: sweep.span.length(),
      kind: sweep.kind.label,
      from: sweep.from,
      to: sweep.to,
      speed: sweep.speed,
    }
  })
}

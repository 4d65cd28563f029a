part of maps

proof fn sums_are_in_range(recording: Recording, runs: [Run]) {
  require runs.size <= most_runs

  claim every spot in 0..spot_count {
    is_in_range(runs.sum(run => time_at(recording.route, run, spot)))
  }

  claim every train in recording.cells {
    every spot in 0..spot_count {
      is_in_range(runs.sum(run => firings_at(recording.route, train, run, spot)))
    }
  }
}

proof fn sums_agree(real: Recording, other: Recording, kept: [Run], span: Span) {
  require agree_outside(real, other, span) and every run in kept { not run.span.overlaps(span) }

  claim every spot in 0..spot_count {
    kept.sum(run => time_at(real.route, run, spot))
      == kept.sum(run => time_at(other.route, run, spot))
  } by {
    prove every run in kept {
      time_at(real.route, run, spot) == time_at(other.route, run, spot)
    } by {
      other_runs_agree(real, other, span, run, spot)
    }
  }

  claim every cell, train in real.cells {
    every spot in 0..spot_count {
      kept.sum(run => firings_at(real.route, train, run, spot))
        == kept.sum(run => firings_at(other.route, other.cells[cell], run, spot))
    }
  } by {
    prove every run in kept {
      firings_at(real.route, train, run, spot)
        == firings_at(other.route, other.cells[cell], run, spot)
    } by {
      other_runs_agree(real, other, span, run, spot)
    }
  }
}

proof fn other_runs_agree(real: Recording, other: Recording, span: Span, run: Run, spot: Int) {
  require agree_outside(real, other, span) and not run.span.overlaps(span)

  claim time_at(real.route, run, spot) == time_at(other.route, run, spot)
  claim every cell, train in real.cells {
    firings_at(real.route, train, run, spot)
      == firings_at(other.route, other.cells[cell], run, spot)
  } by {
    outside_is_enough(real.route, train, span, run, spot)
    outside_is_enough(other.route, other.cells[cell], span, run, spot)
  }

  prove every time: Time {
    is_at(real.route, run, time, spot) == is_at(other.route, run, time, spot)
  } by {
    prove span.has(time) or real.route.at(time) == other.route.at(time)
  }
}

proof fn outside_is_enough(route: Route, cell: Train, span: Span, run: Run, spot: Int) {
  require not run.span.overlaps(span)

  claim firings_at(route, cell, run, spot)
    == cell.times.filter(time => not span.has(time)).count(time => is_at(route, run, time, spot))
}

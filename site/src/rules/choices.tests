// The first and last of ten runs that the maps are built from. Run 0 means that there's none.
fn fitted_runs(first_run: Int, last_run: Int) -> (Int, Int) {
  fitted = Choices { first_run, last_run }.fitted(10)
  (fitted.first_run, fitted.last_run)
}

test fitted_runs {
  3, 7   => (3, 7)
  3, 99  => (3, 10)
  7, 3   => (3, 3)
  -5, -1 => (0, 0)
}

// What the person gives the analysis to go on.
must not panic

import ./hearing { Hearing, all_cells }

// The maps are built from the runs numbered `first_run` to `last_run`, counting from 1, and the
// decoder listens to the cells in `hearing`. Unless they're given, it uses all that there are.
pub data Choices {
  first_run: Int = 1,
  last_run: Int = all,
  hearing: Hearing = all_cells,
  is_smoothed: Bool = false,
}

const all = 1_000_000

// Keeps to the runs that there are. A new rat's choices ask for `all`, since its runs haven't been
// counted yet.
pub fn Choices.fitted(self, run_count: Size) -> Choices {
  claim 0 <= result.first_run <= result.last_run <= run_count
  claim result.hearing == @hearing and result.is_smoothed == @is_smoothed

  // If any run that was asked for is there, the runs are just those.
  claim if @first_run <= min(@last_run, run_count) {
    every number in 1..=run_count {
      result.has_run(number) == (@first_run <= number <= @last_run)
    }
  }

  last_run = @last_run.clamp(0, run_count)
  Choices { ..self, first_run: @first_run.clamp(0, last_run), last_run }
}

pub fn Choices.has_run(self, number: Int) -> Bool { @first_run <= number <= @last_run }

// A rat, its hour, and the study and the score of that hour. They're one value, so the page can
// never show the study of one recording beside another, however its loads overlap.
import ../invent/session { invent_session }
import ../rules/choices { Choices }
import ../rules/misses { Score }
import ../rules/recording { CellIndex, Recording }
import ../rules/runs { find_runs }
import ../rules/study { Study }
import ../rules/track { Route }
import ../rules/train { Train, most_cells }

// The page always has all forty cells, so any CellIndex is one of them.
pub type FullRecording = Recording where it.cells.size == most_cells

pub type FullStudy = Study
  where it.favorites.size == most_cells and it.maps.firings.size == most_cells

pub type Experiment {
  pub readonly rat: Size,
  pub readonly recording: FullRecording,
  pub readonly study: FullStudy,
  pub readonly score: Score,
}
  claim identical(@recording, recording_of(@rat))
  claim @study.is_of(@recording)
  claim identical(@study, Study(@recording, @study.choices))
  claim identical(@score, Score(@study, @recording))

pub fn Experiment.new(rat: Size, choices: Choices) -> Experiment {
  claim result.rat == rat and identical(result.study, Study(result.recording, choices))

  recording = recording_of(rat)
  study = Study(recording, choices)
  Experiment { rat, score: Score(study, recording), study, recording }
}

// Rat 0 stands in until the first is ready. It never moves, and its cells never fire.
fn recording_of(rat: Size) -> FullRecording {
  if rat > 0 { return invent_session(rat).recording }
  Recording { route: Route { places: [0] }, cells: List.filled(most_cells, Train([])) }
}

// Whether every run of the hour is in the maps, and the decoder listens to every cell.
pub fn Experiment.uses_everything(self) -> Bool {
  spec has_all_runs = every run in find_runs(@recording.route) { @study.maps.runs.has(run) }
  spec has_all_cells = every cell: CellIndex { @study.choices.hearing.has(cell) }
  claim result == (has_all_runs and has_all_cells)

  choices = @study.choices
  choices.first_run <= 1 and choices.last_run >= @study.runs.size and choices.hearing.has_all()
}

// This changes whenever the experiment does, and is much quicker to compare.
pub fn Experiment.edition(self) -> (Int, Choices) { (@rat, @study.choices) }

// The plots are painted again only for a new edition, so this says that they're never out of date.
pub proof fn an_edition_is_one_experiment(a: Experiment, b: Experiment) {
  require a.edition() == b.edition()

  claim identical(a, b)
}

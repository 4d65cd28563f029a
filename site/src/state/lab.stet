// The rat that's being studied, and what has been worked out about it.
import worker
import ../invent/session { Session, invent_session }
import ../rules/recording
import ../rules/study { Choices, Study }
import ../rules/track

pub data Experiment { rat: Int, session: Session, study: Study }

fn Experiment.new(rat: Int, choices: Choices) -> Experiment {
  session = invent_session(rat)
  Experiment { rat, study: Study(session.recording, choices), session }
}

// Until the first rat is ready, this is a rat with no cells that never moves.
var experiment = empty_experiment()

fn empty_experiment() -> Experiment {
  nothing = recording.Recording { route: track.Route { places: [0] }, cells: [] }
  session = Session { recording: nothing, cells: [], ripples: [] }
  Experiment { rat: 0, session, study: Study(nothing, Choices {}) }
}

pub live is_ready = @experiment.rat > 0
pub live route = @experiment.session.recording.route
pub live cells = @experiment.session.recording.cells
pub live study = @experiment.study

// This changes whenever the experiment does, and is much quicker to compare.
pub live edition = (@experiment.rat, @experiment.study.choices)

// The work takes about half a second, so it goes to a worker if the browser can start one.
pub fn load(rat: Int, choices: Choices) {
  @experiment = await worker.run(() => Experiment(rat, choices)) else Experiment(rat, choices)
}

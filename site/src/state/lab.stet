// The rat that's being studied, and what has been worked out about it.
import worker
import ../invent/session { invent_session }
import ../rules/recording { Cells, Recording }
import ../rules/study { Choices, Study }
import ../rules/track

pub data Experiment { rat: Int, recording: Recording, study: Study }

fn Experiment.new(rat: Int, choices: Choices) -> Experiment {
  invented = invent_session(rat).recording
  Experiment { rat, study: Study(invented, choices), recording: invented }
}

// Until the first rat is ready, this is a rat with no cells that never moves.
var experiment = empty_experiment()

fn empty_experiment() -> Experiment {
  nothing = Recording { route: track.Route { places: [0] }, cells: [] }
  Experiment { rat: 0, study: Study(nothing, Choices {}), recording: nothing }
}

pub live is_ready = @experiment.rat > 0
pub live recording = @experiment.recording
pub live route = @recording.route
pub live cells: Cells = @recording.cells
pub live study = @experiment.study

// This changes whenever the experiment does, and is much quicker to compare.
pub live edition = (@experiment.rat, @experiment.study.choices)

const names = ["Askeladd", "Solveig", "Peer", "Tussi", "Brunost", "Kari", "Fridtjof", "Vaffel"]

pub live rat = @experiment.rat
pub live rat_name = names[(@rat - 1).floor_mod(names.size)]
pub live is_working = load.running

// The rat that was last asked for, which may not be ready yet.
var wanted_rat = 0

pub fn meet_next_rat() {
  @wanted_rat += 1
  load(@wanted_rat, Choices {}, 0ms)
}

// This waits a moment, since a slider sends many changes.
pub fn choose(choices: Choices) { load(@wanted_rat, choices, 150ms) }

// The work takes about half a second, so it goes to a worker if the browser can start one.
action load(rat: Int, choices: Choices, delay: Duration) {
  restart if running

  if @edition == (rat, choices) { return }
  await sleep(delay)
  @experiment = await worker.run(() => Experiment(rat, choices)) else Experiment(rat, choices)
}

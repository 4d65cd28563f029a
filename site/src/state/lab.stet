// The rat that's being studied, and what has been worked out about it.
import worker
import ../rules/study { Choices }
import ../rules/train { Train, most_cells }
import ../rules/words
import ./experiment { Experiment, FullRecording, FullStudy }

// Once the work is over, the rat on show is the one that was last asked for.
tested claim @is_working or @rat == @wanted_rat

type AllCells = List<Train> where it.size == most_cells

var current = Experiment(0, Choices {})

pub live is_ready = @current.rat > 0
pub live recording: FullRecording = @current.recording
pub live route = @recording.route
pub live cells: AllCells = @recording.cells
pub live study: FullStudy = @current.study
pub live edition = @current.edition()
pub live uses_everything = @current.uses_everything()

pub live rat: Size = @current.rat
pub live rat_name = words.rat_name(@rat)
pub live is_working = load.running

// The rat that was last asked for, which may not be ready yet.
var wanted_rat: Size = 0

pub live is_awaiting_rat = @rat != @wanted_rat

pub fn meet_next_rat() {
  claim before load(_, choices, _) { choices == Choices {} }

  @wanted_rat += 1
  load(@wanted_rat, Choices {}, 0ms)
}

// This waits a moment, since a slider sends many changes.
pub fn choose(choices: Choices) {
  // Runs are numbered afresh for each rat, so choices are only ever for the one on show.
  claim before load(rat, _, _) { rat == old @current.rat }

  if not @is_awaiting_rat { load(@wanted_rat, choices, 150ms) }
}

// The work takes about half a second, so it goes to a worker if the browser can start one.
action load(rat: Size, choices: Choices, delay: Duration) {
  restart if running

  if @edition == (rat, choices) { return }
  await sleep(delay)
  @current = await worker.run(() => Experiment(rat, choices)) else Experiment(rat, choices)
}

// The rat that's being studied, and what has been worked out about it.
import worker
import ../rules/choices { Choices }
import ../rules/hearing { Hearing }
import ../rules/recording { CellIndex }
import ../rules/train { Train, most_cells }
import ../screen/words
import ./experiment { Experiment, FullRecording, FullStudy }

// Once the work is over, the rat on show is the one that was last asked for.
tested claim @is_working or (@rat == @wanted_rat and not @is_awaiting_rat)

type AllCells = List<Train> where it.size == most_cells
type OrderedChoices = Choices where it.first_run <= it.last_run

var current = Experiment(0, Choices {})

pub live is_ready = @current.rat > 0
pub live recording: FullRecording = @current.recording
pub live route = @recording.route
pub live cells: AllCells = @recording.cells
pub live study: FullStudy = @current.study
pub live hearing = @study.choices.hearing
pub live score = @current.score
pub live edition = @current.edition()
pub live uses_everything = @current.uses_everything()

pub live rat: Size = @current.rat
pub live rat_name = words.rat_name(@rat)
pub live is_working = load.running

// The rat that was last asked for, which may not be ready yet.
var wanted_rat: Size = 0

pub live has_previous_rat = @wanted_rat > 1

// The rat that's on its way may be the one on show, so their numbers can't tell this.
pub var is_awaiting_rat = false

// How many times a rat has arrived. Whatever starts afresh with each rat follows this.
pub var arrivals = 0

// The choices that were last asked for, which the controls show. They're for the rat on show.
pub var wanted_choices: OrderedChoices = @study.choices

// Each press starts from this, and not from the study, so that quick presses all count.
pub live wanted_hearing = @wanted_choices.hearing

pub fn meet_next_rat() {
  claim before load(rat, choices, _) { rat == old @wanted_rat + 1 and choices == Choices {} }

  @wanted_rat += 1
  meet_wanted_rat()
}

pub fn meet_previous_rat() {
  claim before load(rat, choices, _) {
    rat == old @wanted_rat - 1 and rat >= 1 and choices == Choices {}
  }

  if not @has_previous_rat { return }
  @wanted_rat -= 1
  meet_wanted_rat()
}

fn meet_wanted_rat() {
  @is_awaiting_rat = true
  load(@wanted_rat, Choices {}, 0ms)
}

// This waits a moment, since a slider sends many changes.
pub fn choose(choices: OrderedChoices) {
  // Runs are numbered afresh for each rat, so choices are only ever for the one on show.
  claim before load(rat, _, _) { rat == old @current.rat and not old @is_awaiting_rat }

  if @is_awaiting_rat { return }
  @wanted_choices = choices
  load(@rat, choices, 150ms)
}

// A preset has the runs up to this one, and hears all the cells. Smoothing stays as it was last
// asked for.
pub fn choose_preset(last_run: Size) {
  claim before load(_, choices, _) { choices.hearing.has_all() }
  claim before load(_, choices, _) { choices.is_smoothed == (old @wanted_choices).is_smoothed }

  choose(Choices {
    first_run: min(1, last_run),
    last_run,
    is_smoothed: @wanted_choices.is_smoothed,
  })
}

pub fn choose_everything() { choose_preset(@study.runs.size) }

pub fn hear(cells: Hearing) {
  claim before load(_, choices, _) { choices.is_smoothed == (old @wanted_choices).is_smoothed }

  choose(Choices { ..@wanted_choices, hearing: cells })
}

pub fn toggle_cell(cell: CellIndex) {
  // A press changes its own cell, and undoes none that came before it.
  claim before load(_, choices, _) {
    every other: CellIndex {
      (choices.hearing.has(other) != (old @wanted_choices).hearing.has(other)) == (other == cell)
    }
  }

  hear(@wanted_hearing.toggled(cell))
}

pub fn toggle_smoothing() {
  // A press changes smoothing, and undoes no choice that came before it.
  claim before load(_, choices, _) {
    choices == Choices { ..old @wanted_choices, is_smoothed: not (old @wanted_choices).is_smoothed }
  }

  choose(Choices { ..@wanted_choices, is_smoothed: not @wanted_choices.is_smoothed })
}

// The work takes about half a second, so it goes to a worker if the browser can start one.
action load(rat: Size, choices: Choices, delay: Duration) {
  restart if running

  // If this is on show already, as after two presses that undo each other, stopping the earlier
  // work was all there was to do. But a rat that's asked for again has to arrive, to start afresh.
  if not @is_awaiting_rat and @edition == (rat, choices) { return }
  await sleep(delay)
  @current = await worker.run(() => Experiment(rat, choices)) else Experiment(rat, choices)
  @wanted_choices = @study.choices
  if @is_awaiting_rat { @arrivals += 1 }
  @is_awaiting_rat = false
}

// Invents the times at which one cell fires.
import math { tau }
import random { Rng }
import ../rules/span { Span, Time, second }
import ../rules/track { Heading, Route, frame_length }
import ../rules/train { Train }
import ./cells { Cell, Field }
import ./ripples { Ripple }
import ./walk { Trip, Walk }

// While a rat runs, its cells pulse together this many times a second.
const theta_rhythm = 8.0

// A resting rat's place excites its cells only this much.
const resting_drive = 0.1

// These are in firings a second.
const replay_peak = 90.0
const jumble_rate = 5.0

// A cell can't fire again for this many milliseconds.
pub const recovery_time = 2

pub fn invent_firings(edit rng: Rng, cell: Cell, walk: Walk, ripples: [Ripple]) -> Train {
  var background = Spiker(edit rng)
  background.fire(edit rng, span.whole_hour, cell.background)
  for trip in walk.trips { background.fire(edit rng, trip.span, cell.eagerness) }

  var times = background.times
  if cell.field is some(field) {
    for trip in walk.trips {
      times.append(while_running(edit rng, field, walk.route, trip))
    }

    times.append(while_resting(edit rng, field, walk))
    for ripple in ripples { times.append(during_ripple(edit rng, field, ripple)) }
  }

  Train(without_repeats(times.sorted()))
}

// The cell is first made to fire twice as often as it should, and the rhythm then drops half.
fn while_running(edit rng: Rng, field: Field, route: Route, trip: Trip) -> List<Time> {
  if not field.headings.has(trip.heading) { return [] }

  var spiker = Spiker(edit rng)
  for from in trip.span.from..trip.span.to by frame_length {
    drive = field.drive(F64(route.at(from)), trip.heading)
    spiker.fire(edit rng, Span { from, to: from + frame_length }, 2.0 * field.peak * drive)
  }

  spiker.times.filter(time => {
    rng.chance(rhythm_at(time, field.progress(F64(route.at(time)), trip.heading)))
  })
}

// A real cell fires earlier in each pulse as the rat crosses its field, and so does this one.
fn rhythm_at(time: Time, progress: F64) -> F64 {
  pulses = theta_rhythm * F64(time) / F64(second)
  0.5 + 0.45 * (tau * (pulses + progress / 6.0)).cos()
}

fn while_resting(edit rng: Rng, field: Field, walk: Walk) -> List<Time> {
  var spiker = Spiker(edit rng), from: Time = 0
  for trip in walk.trips {
    place = F64(walk.route.at(from))
    drive = Heading.all.sum(heading => field.drive(place, heading)) / F64(field.headings.size)
    spiker.fire(edit rng, Span { from, to: trip.span.from }, resting_drive * field.peak * drive)
    from = trip.span.to
  }

  spiker.times
}

fn during_ripple(edit rng: Rng, field: Field, ripple: Ripple) -> List<Time> {
  var spiker = Spiker(edit rng)
  match ripple.content {
    :jumble => spiker.fire(edit rng, ripple.span, jumble_rate)
    :replay(start, end, heading) => for from in ripple.span.from..ripple.span.to by 4 {
      share = F64(from - ripple.span.from) / F64(ripple.span.length())
      drive = field.drive(start + share * (end - start), heading)
      spiker.fire(edit rng, Span { from, to: from + 4 }, replay_peak * drive)
    }
  }

  spiker.times
}

fn without_repeats(times: [Time]) -> List<Time> {
  claim result.size <= train.most_firings

  var kept = List<Time>()
  for time in times {
    invariant if kept.last() is some(last) { (kept.size - 1) * recovery_time <= last }

    if kept.last() is some(last) and time - last < recovery_time { continue }
    kept.push(time)
  }

  kept
}

// Fires at random, at a rate that may change. The rate uses up `wait`, and the cell fires when
// that's gone, which takes just one random number for each firing.
type Spiker { wait: F64, times: List<Time> = [] }

fn Spiker.new(edit rng: Rng) -> Spiker { Spiker { wait: random_wait(edit rng) } }

fn Spiker.fire(edit self, edit rng: Rng, span: Span, rate: F64) {
  expected = rate * F64(span.length()) / F64(second)
  while @wait < expected {
    offset = F64(span.length()) * @wait / expected
    @times.push(span.from + offset.to_int_clamped(0, span.length()))
    @wait += random_wait(edit rng)
  }

  @wait -= expected
}

fn random_wait(edit rng: Rng) -> F64 { -(1.0 - rng.float()).ln() }

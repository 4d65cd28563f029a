// Invents ripples, which are the brief bursts of firing in a resting brain.
import random { Rng }
import ../rules/span { Span, Time, hour, second }
import ../rules/track { Heading }
import ./walk { Trip, Walk }

// In a replay, the cells that belong to `heading` fire as though the rat were racing from one place
// to another. In a jumble they fire in no order.
pub type Content = replay(from: F64, to: F64, heading: Heading) | jumble

pub data Ripple { span: Span, content: Content } where span.to <= hour - second

pub fn invent_ripples(edit rng: Rng, walk: Walk) -> List<Ripple> {
  var ripples = List<Ripple>()
  for i in 1..walk.trips.size {
    (last, next) = (walk.trips[i - 1], walk.trips[i])
    rest = Span { from: last.span.to, to: next.span.from }
    var time = rest.from + rng.between(1 * second, 9 * second)
    while time < rest.to - 1500 {
      ripples.push(
        if rng.chance(0.2) {
          Ripple { span: Span { from: time, to: time + rng.between(120, 220) }, content: :jumble }
        } else if time < rest.middle() {
          replay(edit rng, walk, last, time, is_reversed: true)
        } else {
          replay(edit rng, walk, next, time)
        }
      )

      time += rng.between(2 * second, 16 * second)
    }
  }

  ripples
}

// Early in a rest the last trip is played backward, and late in it the next is played forward.
// Either way, the replay sets out from where the rat sits.
fn replay(edit rng: Rng, walk: Walk, trip: Trip, time: Time, is_reversed: Bool = false) -> Ripple {
  require time < hour - 1500

  (start, end) = (F64(walk.route.at(trip.span.from)), F64(walk.route.at(trip.span.to)))
  (from, to) = if is_reversed { (end, start) } else { (start, end) }
  millimeters_a_millisecond = 6.0 + 3.0 * rng.float()
  length = ((to - from).abs() / millimeters_a_millisecond).to_int_clamped(1, 500)
  Ripple { span: Span { from: time, to: time + length }, content: :replay(from, to, trip.heading) }
}

// Invents the rat's hour: it runs to the chocolate at one end, rests, and runs back.
import math
import random { Rng }
import ../rules/span { Span, Time, hour, second }
import ../rules/track { Heading, Place, Route, frame_length }

// There's chocolate at each end, and in front of the gate while that's shut.
const west_well = 170.0
const gate_well = 1980.0
const east_well = 2830.0

// The rat speeds up and slows down over this many millimeters.
const ramp_length = 250.0

// No trip starts so late that the hour could end during it.
const last_start = hour - 30 * second

pub data Trip { span: Span, heading: Heading }
  where span.from % frame_length == 0 and span.to % frame_length == 0

spec fn are_in_order(trips: [Trip]) -> Bool {
  every i in 1..trips.size { trips[i - 1].span.to <= trips[i].span.from }
}

// `trips` is what the rat really did. Only the invented cells and the tests get to know it.
pub type Walk { pub readonly route: Route, pub readonly trips: List<Trip> }
  claim are_in_order(@trips)

type Rat { place: F64 = west_well, places: List<Place> = [], trips: List<Trip> = [] }
  claim @places.size * frame_length <= hour
  claim are_in_order(@trips)
    and every trip in @trips { trip.span.to <= @places.size * frame_length }

pub fn invent_walk(edit rng: Rng) -> Walk {
  var rat = Rat {}
  rat.rest(edit rng, 6 * second)
  while rat.now() < last_start {
    rat.make_trip(edit rng)
    is_napping = rng.chance(0.03)
    rat.rest(edit rng, rng.between(6, if is_napping { 120 } else { 18 }) * second)
  }

  rat.rest(edit rng, hour - rat.now())
  Walk { route: Route { places: rat.places }, trips: rat.trips }
}

fn Rat.now(self) -> Time { @places.size * frame_length }

fn Rat.be_seen_at(edit self, place: F64) {
  proved require @now() < hour

  @places.push(place.to_int_clamped(0, track.track_length - 1))
}

// A resting rat sways a little as it eats and grooms.
fn Rat.rest(edit self, edit rng: Rng, length: Time) {
  sway = 6.0 + 12.0 * rng.float()
  frame_count = min(length, hour - @now()) / frame_length
  for frame in 0..frame_count {
    envelope = (math.pi * F64(frame) / F64(frame_count)).sin()
    @be_seen_at(@place + sway * envelope * (F64(frame) / 40.0).sin())
  }
}

fn Rat.make_trip(edit self, edit rng: Rng) {
  goal = @choose_goal(edit rng)
  heading = if goal > @place { Heading.east } else { Heading.west }
  (start_time, start_place) = (@now(), @place)
  top_speed = 420.0 + 280.0 * rng.float()
  while (goal - @place) * F64(heading.sign) > 0.0 and @now() < hour {
    nearest_end = min((@place - start_place).abs(), (goal - @place).abs())
    ramp = min(1.0, 0.2 + (nearest_end / ramp_length).sqrt())
    speed = top_speed * ramp * boldness_at(@place)
    @place += F64(heading.sign) * speed * F64(frame_length) / F64(second)
    @be_seen_at(@place)
  }

  @trips.push(Trip { span: Span { from: start_time, to: @now() }, heading })
}

// Now and then the rat stops partway. It then makes for whichever end it likes.
fn Rat.choose_goal(self, edit rng: Rng) -> F64 {
  far_well = if @now() < track.gate_opens { gate_well } else { east_well }
  is_at_west_end = @place < west_well + 100.0
  is_at_east_end = @place > far_well - 100.0
  if not is_at_west_end and not is_at_east_end {
    return if rng.chance(0.5) { west_well } else { far_well }
  }

  if rng.chance(0.07) {
    return west_well + 600.0 + (far_well - west_well - 1200.0) * rng.float()
  }

  if is_at_west_end { far_well } else { west_well }
}

// This is the share of its top speed that the rat dares, which is least in the middle of the
// bridge.
fn boldness_at(place: F64) -> F64 {
  middle = F64(track.bridge_middle)
  half_length = F64(track.bridge_end - track.bridge_start) / 2.0
  1.0 - 0.68 * (-((place - middle) / half_length).powi(4)).exp()
}

// Tells runs from rests, by the camera's record alone.
import ./span { Span, Time, hour, second }
import ./track { Heading, Route, frame_length }

// A run keeps up this many millimeters a second, in one direction, for at least `shortest_run`
// millimeters. Everything else is rest.
pub const slowest_run = 50
pub const shortest_run = 300

// Speed is measured from this long before a moment to this long after it, which evens out jitter.
const speed_reach = 100

pub data Run { span: Span, heading: Heading }

// In millimeters a second, and positive when the rat is going east.
pub fn velocity_at(route: Route, time: Time) -> Int {
  moved = route.at(min(time + speed_reach, hour)) - route.at(max(time - speed_reach, 0))
  moved * second / (2 * speed_reach)
}

fn heading_at(route: Route, time: Time) -> Heading? {
  velocity = velocity_at(route, time)
  if velocity >= slowest_run { return :east }
  if velocity <= -slowest_run { return :west }
  none
}

// How far the rat got, in millimeters.
pub fn Run.distance(self, route: Route) -> Int {
  (route.at(@span.to) - route.at(@span.from)) * @heading.sign
}

pub spec fn are_in_order(runs: [Run]) -> Bool {
  every later in 0..runs.size {
    every earlier in 0..later { runs[earlier].span.to <= runs[later].span.from }
  }
}

pub fn find_runs(route: Route) -> List<Run> {
  claim are_in_order(result)

  var runs = List<Run>()
  var start: Time = 0
  frame_count = min(route.places.size, hour / frame_length)
  for frame in 0..frame_count {
    invariant start <= frame * frame_length and every run in runs { run.span.to <= start }

    motion = heading_at(route, frame * frame_length)
    end = (frame + 1) * frame_length
    if frame + 1 < frame_count and heading_at(route, end) == motion { continue }

    if motion is some(heading) {
      run = Run { span: Span { from: start, to: end }, heading }
      if run.distance(route) >= shortest_run { runs.push(run) }
    }

    start = end
  }

  runs
}

// The rests before, between and after the runs.
pub fn rests_around(runs: [Run]) -> List<Span> {
  proved require are_in_order(runs)

  // Each rest reaches from the run before it to the run after it, so no moment is left out.
  claim result.size == runs.size + 1
  claim result[0].from == 0 and result[runs.size].to == hour
  claim every i, run in runs {
    result[i].to == run.span.from and result[i + 1].from == run.span.to
  }

  // No moment is both.
  claim every rest in result {
    every run in runs { not rest.overlaps(run.span) }
  }

  List.filled_by(runs.size + 1, i => Span {
    from: if i == 0 { 0 } else { runs[i - 1].span.to },
    to: if i == runs.size { hour } else { runs[i].span.from },
  })
}

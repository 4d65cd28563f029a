// Tells runs from rests, by the camera's record alone.
import ./span { Span, Time, hour, second }
import ./track { Distance, Heading, Route, frame_length }

// A run keeps up this many millimeters a second, in one direction, for at least `shortest_run`
// millimeters. Everything else is rest.
pub const slowest_run = 50
pub const shortest_run = 300

// Speed is measured from this long before a moment to this long after it, which evens out jitter.
const speed_reach = 100

// One of the camera's frames in the hour.
type Frame = Int where 0 <= it < hour / frame_length

pub data Run { span: Span, heading: Heading }

// In millimeters a second, and positive when the rat is going east.
pub fn velocity_at(route: Route, time: Time) -> Int {
  moved = route.at(min(time + speed_reach, hour)) - route.at(max(time - speed_reach, 0))
  moved * second / (2 * speed_reach)
}

fn heading_in(route: Route, frame: Frame) -> Heading? {
  proved require frame < route.places.size
  claim every heading: Heading { (result == heading) == keeps_up(route, frame, heading) }

  velocity = velocity_at(route, frame * frame_length)
  if velocity >= slowest_run { return :east }
  if velocity <= -slowest_run { return :west }
  none
}

// How far the rat got, in millimeters.
pub fn Run.distance(self, route: Route) -> Distance {
  (route.at(@span.to) - route.at(@span.from)) * @heading.sign
}

pub spec fn are_in_order(runs: [Run]) -> Bool {
  every later in 0..runs.size {
    every earlier in 0..later { runs[earlier].span.to <= runs[later].span.from }
  }
}

// What README.md calls a run: the rat keeps up 5 cm a second in one direction, for as long as it
// does, and gets at least 30 cm. These three call none of the code that they judge.
pub spec fn is_run(route: Route, run: Run) -> Bool {
  (first, end) = (run.span.from / 20, run.span.to / 20)
  run.span.from % 20 == 0
    and run.span.to % 20 == 0
    and first < end
    and (every frame in first..end { keeps_up(route, frame, run.heading) })
    and not keeps_up(route, first - 1, run.heading)
    and not keeps_up(route, end, run.heading)
    and progress(route, first, end, run.heading) >= 300
}

// 5 cm a second is 10 mm in the ten frames round this one. It's false outside the recording.
spec fn keeps_up(route: Route, frame: Int, heading: Heading) -> Bool {
  0 <= frame < min(route.places.size, 180_000)
    and progress(route, frame - 5, frame + 5, heading) >= 10
}

// How many millimeters the rat gets in that direction, from one frame to another.
spec fn progress(route: Route, from: Int, to: Int, heading: Heading) -> Int {
  last = min(route.places.size - 1, 180_000)
  eastward = route.places[to.clamp(0, last)] - route.places[from.clamp(0, last)]
  if heading == :east { eastward } else { -eastward }
}

pub fn find_runs(route: Route) -> List<Run> {
  claim are_in_order(result) and result.size <= hour / frame_length
  claim every run in result { is_run(route, run) }
  claim every run: Run {
    if is_run(route, run) { result.has(run) }
  }

  var runs = List<Run>()
  var start: Time = 0
  frame_count = min(route.places.size, hour / frame_length)
  for frame in 0..frame_count {
    invariant start <= frame * frame_length and every run in runs { run.span.to <= start }
    invariant start % frame_length == 0
    invariant every run: Run {
      if is_run(route, run) and run.span.from < start { runs.has(run) }
    }

    // Since `start`, the rat has moved as it does in this frame, and just before that it didn't.
    invariant every heading: Heading {
      (every earlier in start / frame_length..frame {
        keeps_up(route, earlier, heading) == keeps_up(route, frame, heading)
      })
        and not (keeps_up(route, start / frame_length - 1, heading)
          and keeps_up(route, frame, heading))
    }

    motion = heading_in(route, frame)
    end = (frame + 1) * frame_length
    if frame + 1 < frame_count and heading_in(route, frame + 1) == motion { continue }

    if motion is some(heading) {
      run = Run { span: Span { from: start, to: end }, heading }
      if run.distance(route) >= shortest_run { runs.push(run) }
    }

    start = end
  }

  runs
}

// The rests before, between and after the runs.
pub fn rests_around(runs: [Run]) -> List<Span> {
  proved require are_in_order(runs)

  // Each rest reaches from the run before it to the run after it, so no moment is left out.
  claim result.size == runs.size + 1
  claim result[0].from == 0 and result[runs.size].to == hour
  claim every i, run in runs {
    result[i].to == run.span.from and result[i + 1].from == run.span.to
  }

  // No moment is both.
  claim every rest in result {
    every run in runs { not rest.overlaps(run.span) }
  }

  List.filled_by(runs.size + 1, i => Span {
    from: if i == 0 { 0 } else { runs[i - 1].span.to },
    to: if i == runs.size { hour } else { runs[i].span.from },
  })
}

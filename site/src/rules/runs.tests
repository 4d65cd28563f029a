import random
import ../invent/walk { invent_walk }
import ./track { Place }

// A route that starts at 500 mm, and makes each move of so many millimeters for so many frames.
fn route_of(moves: [(Int, Int)]) -> Route {
  var places = List<Place>(), place = 500
  for (step, frame_count) in moves {
    for _ in 0..frame_count {
      place += step
      places.push(place)
    }
  }

  Route { places }
}

fn headings_in(route: Route) -> List<Heading> { find_runs(route).map(run => run.heading) }

test "a run out and a run back have a rest on each side" {
  runs = find_runs(route_of([(0, 50), (10, 100), (0, 50), (-10, 100), (0, 50)]))

  // The moves last from 1 s to 3 s and from 4 s to 6 s, and speed is seen a little way ahead.
  expect runs == [
    Run { span: Span { from: 900, to: 3080 }, heading: :east },
    Run { span: Span { from: 3900, to: 6080 }, heading: :west },
  ]
  expect rests_around(runs)
    == [Span { from: 0, to: 900 }, Span { from: 3080, to: 3900 }, Span { from: 6080, to: hour }]
}

test "a short dash and a slow creep are both rest" {
  expect headings_in(route_of([(0, 50), (10, 29), (0, 50)])).is_empty()
  expect headings_in(route_of([(0, 50), (10, 30), (0, 50)])) == [:east]
  expect headings_in(route_of([(1, 1), (0, 1)].repeat(900))).is_empty()
  expect rests_around([]) == [span.whole_hour]
}

test "5 cm a second is just fast enough, in either direction" {
  expect headings_in(route_of([(1, 400), (-1, 400)])) == [:east, :west]
  expect headings_in(route_of([(1, 9), (0, 1)].repeat(90))).is_empty()
}

test "turning round without a pause ends one run and starts another" {
  expect headings_in(route_of([(10, 100), (-10, 100)])) == [:east, :west]
}

test "the runs that are found are the trips that the rat made" (seed: u16) {
  var rng = random.new(seed)
  walk = invent_walk(edit rng)
  runs = find_runs(walk.route)
  expect runs.size == walk.trips.size
  for i, trip in walk.trips {
    run = runs[i]
    expect run.heading == trip.heading
    expect trip.span.from - 100 <= run.span.from and run.span.to <= trip.span.to + 100

    // A rat that stops on the bridge creeps its last few millimeters, too slowly for a run.
    expect (walk.route.at(run.span.from) - walk.route.at(trip.span.from)).abs() <= 10
    expect (walk.route.at(run.span.to) - walk.route.at(trip.span.to)).abs() <= 10
  }
}

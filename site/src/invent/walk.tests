test "the rat is seen for an hour, never jumps, and keeps to the open track" (seed: u16) {
  var rng = random.new(seed)
  places = invent_walk(edit rng).route.places
  expect places.size * frame_length == hour
  expect longest_step(places) <= 15
  expect places[..track.gate_opens / frame_length].all(place => place < track.gate_place)
  expect places.any(place => place > 2800)
  expect places.all(place => 100 <= place < 2900)
}

fn longest_step(places: [Place]) -> Int {
  var longest = 0
  for frame in 1..places.size {
    longest = max(longest, (places[frame] - places[frame - 1]).abs())
  }

  longest
}

import ./track { Heading }

test "a stretch has the favorites from its west end up to its east, whichever way they face" {
  heading = each(Heading.east, Heading.west)
  var favorites = List<Favorite?>.filled(40, none)
  for cell, bin in [19, 20, 39, 40] {
    favorites[cell] = Favorite { spot: heading.spot(bin), direction: :both }
  }

  expect TrackStretch { west: 100, east: 200 }.cells(favorites) == [1, 2]
  expect TrackStretch { west: 0, east: 300 }.cells(favorites) == [0, 1, 2, 3]
  expect TrackStretch { west: 100, east: 100 }.cells(favorites).is_empty()
}

import ../rules/track { Heading }

test "lamps that share a bin take a row each, whichever way their cells face" {
  at = [(7, Heading.east), (8, Heading.east), (7, Heading.west), (7, Heading.east)]
  favorites =
    at.map(((bin, heading)) => some(Favorite { spot: heading.spot(bin), direction: :both }))
  expect List.filled_by(4, cell => row_of(favorites, cell)) == [0, 0, 1, 2]
}

fn ends_of_pieces(from: Time, to: Time, length: Time) -> List<(Time, Time)> {
  Span { from, to }.pieces(length).map(piece => (piece.from, piece.to))
}

test ends_of_pieces {
  10, 40, 10 => [(10, 20), (20, 30), (30, 40)]
  10, 39, 10 => [(10, 20), (20, 39)]
  10, 13, 10 => [(10, 13)]
  10, 10, 10 => []
}

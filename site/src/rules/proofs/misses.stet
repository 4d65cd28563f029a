part of misses

// A span has no more pieces than milliseconds.
proof fn pieces_fit(whole: Span, pieces: [Span]) {
  require whole.is_filled_by(pieces) and every piece in pieces { piece.from < piece.to }

  claim pieces.size <= whole.to - whole.from

  if pieces.size > 1 {
    last = pieces[pieces.size - 1]
    pieces_fit(Span { from: whole.from, to: last.from }, pieces[..pieces.size - 1])
  }
}

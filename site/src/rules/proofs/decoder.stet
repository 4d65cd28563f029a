part of decoder

proof fn readings_agree(
  real: Recording,
  maps: Maps,
  other: Recording,
  other_maps: Maps,
  hearing: Hearing,
  span: Span,
  step: Time,
) {
  require agree_on_heard(real, other, hearing) and step > 0
  require maps.agree_with(real) and other_maps.agree_with(other) and maps.runs == other_maps.runs
  require maps.is_smoothed == other_maps.is_smoothed
  require every run in maps.runs { not run.span.overlaps(span) }

  spec first = Decoder(maps, hearing)
  spec second = Decoder(other_maps, hearing)
  claim identical(
    first.read(real.cells, span, step, real.route),
    second.read(other.cells, span, step, other.route),
  )

  rates_agree(maps, other_maps, first.heard)
  prove identical(first.spots, second.spots) and identical(first.evidence, second.evidence)
  prove every piece: Span {
    identical(first.listen(real.cells, piece), second.listen(other.cells, piece))
  }

  pieces_agree(first, real.cells, second, other.cells, span.pieces(step))
}

proof fn rates_agree(maps: Maps, others: Maps, heard: [CellIndex]) {
  require identical(maps.time, others.time) and maps.firings.size == others.firings.size
  require maps.is_smoothed == others.is_smoothed
  require every cell in heard {
    cell < maps.firings.size and identical(maps.firings[cell], others.firings[cell])
  }

  claim identical(heard_rates(maps, heard), heard_rates(others, heard))
}

proof fn pieces_agree(
  first: Decoder,
  cells: [Train],
  second: Decoder,
  others: [Train],
  pieces: [Span],
) {
  require cells.size == first.maps.firings.size and others.size == second.maps.firings.size
  require identical(first.spots, second.spots) and identical(first.evidence, second.evidence)
  require every piece: Span {
    identical(first.listen(cells, piece), second.listen(others, piece))
  }

  claim identical(
    pieces.filter_map(piece => first.read_piece(cells, piece)),
    pieces.filter_map(piece => second.read_piece(others, piece)),
  )

  if pieces.last() is some(last) {
    pieces_agree(first, cells, second, others, pieces[..pieces.size - 1])
  }
}

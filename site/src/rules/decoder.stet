// Reads the rat's place back from the firings.
//
// The question that's asked of each spot is: if the rat were there, how likely is it that these
// cells, and not others, would be the ones to fire? How fast they all fire doesn't come into it, so
// the same maps serve for a run, a quiet rest and a burst that's many times livelier than either.
import ./hearing { Hearing }
import ./maps { Maps }
import ./recording { CellIndex, Recording }
import ./span { Span, Time }
import ./track { Bin, Place, Route, Spot, bin_count, bin_of, middle_of }
import ./train { Train, most_cells, most_firings }

part proofs/decoder

// This is added to every rate, in firings a second, so that one stray firing can't rule a spot out.
const stray_rate = 0.2

// Chances that differ by no more than this share tie, so that rounding never chooses a place.
const tie_share = 1e-9

// How many times one cell fired, and how many times they all did.
type Count = Int where 0 <= it <= most_firings
type Total = Int where 0 <= it <= most_cells * most_firings

// What the firings in a short span say. `chances` has one for each bin, and they add up to 1.
pub type Reading {
  pub readonly span: Span,
  pub readonly firings: Total,
  pub readonly best: Spot,
  pub readonly chances: List<F64>,
}
  claim @chances.size == bin_count
  // The place that the cells say is likelier than every other.
  claim every bin, chance in @chances { bin == bin_of(@best) or chance < @chances[bin_of(@best)] }

pub fn Reading.place(self) -> Place { middle_of(bin_of(@best)) }

pub fn Reading.certainty(self) -> F64 { @chances[bin_of(@best)] }

// Each reading takes some time, and ends before the next begins.
pub spec fn are_in_order(readings: [Reading]) -> Bool {
  every later, reading in readings {
    reading.span.from < reading.span.to
      and every earlier in 0..later { readings[earlier].span.to <= reading.span.from }
  }
}

// Readings that are in order take no more time than there is, so there can't be too many either.
pub proof fn readings_fit(readings: [Reading], end: Time) {
  require are_in_order(readings) and every reading in readings { reading.span.to <= end }

  claim readings.size <= readings.sum(reading => Int(reading.span.length())) <= end

  if readings.last() is some(last) { readings_fit(readings[..readings.size - 1], last.span.from) }
}

// The rat is looked for only in `spots`. For each of the `heard` cells, `evidence` says how much
// one of its firings counts toward each of those.
pub type Decoder {
  pub readonly maps: Maps,
  heard: List<CellIndex>,
  spots: List<Spot>,
  evidence: List<List<F64>>,
}
  claim @spots == @maps.visited_spots()
  claim @heard.size <= most_cells and every cell in @heard { cell < @maps.firings.size }
  claim identical(@evidence, weigh(heard_rates(@maps, @heard), @heard.size))
  claim @evidence.size == @heard.size
  claim every weights in @evidence { weights.size == @spots.size }

pub fn Decoder.new(take maps: Maps, hearing: Hearing) -> Decoder {
  claim identical(result.maps, maps) and result.heard == hearing.cells(maps.firings.size)

  heard = hearing.cells(maps.firings.size)
  evidence = weigh(heard_rates(maps, heard), heard.size)
  Decoder { spots: maps.visited_spots(), evidence, maps, heard }
}

// The heard cells' rates at each visited spot. That's all that the evidence is made from.
fn heard_rates(maps: Maps, heard: [CellIndex]) -> List<List<F64>> {
  proved require every cell in heard { cell < maps.firings.size }
  claim result.size == maps.visited_spots().size
  claim every i, spot in maps.visited_spots() { identical(result[i], rates_at(maps, heard, spot)) }
  claim every rates in result { rates.size == heard.size }

  maps.visited_spots().map(spot => rates_at(maps, heard, spot))
}

fn rates_at(maps: Maps, heard: [CellIndex], spot: Spot) -> List<F64> {
  proved require maps.time[spot] > 0 and every cell in heard { cell < maps.firings.size }
  claim never panics
  claim result.size == heard.size

  heard.map(cell => stray_rate + (maps.rate(cell, spot) else panic("a visited spot has a rate")))
}

// The evidence is the logarithm of the cell's share of all the firing that's heard at the spot.
fn weigh(rates_by_spot: [List<F64>], cell_count: Size) -> List<List<F64>> {
  proved require every rates in rates_by_spot { rates.size == cell_count }
  claim result.size == cell_count
  claim every weights in result { weights.size == rates_by_spot.size }

  var evidence = List.filled(cell_count, List<F64>())
  for rates in rates_by_spot {
    total = rates.sum()
    for cell, rate in rates { evidence[cell].push((rate / total).ln()) }
  }

  evidence
}

// Reads the span in steps, and leaves out those where no cell fired or no one place is likeliest.
// Only proofs can look at `route`, so the readings come from the maps and the firings alone.
//
// This is the only way to decode anything, and every caller has to prove that the maps come from
// this recording and hold no moment of the span. So no run can be read with its own maps.
pub fn Decoder.read(
  self,
  cells: [Train],
  span: Span,
  step: Time,
  route: ProofOnly<Route>,
) -> List<Reading> {
  proved require step > 0
  proved require @maps.agree_with(Recording { route, cells })
  proved require every run in @maps.runs { not run.span.overlaps(span) }
  claim identical(result, span.pieces(step).filter_map(piece => @read_piece(cells, piece)))
  claim every reading in result { span.holds(reading.span) and @maps.time[reading.best] > 0 }
  claim are_in_order(result)

  var readings = List<Reading>()
  for piece in span.pieces(step) {
    if @read_piece(cells, piece) is some(reading) { readings.push(reading) }
  }

  readings
}

// A step is read just when the firings favor a visited bin, and that's the bin that's named.
fn Decoder.read_piece(self, cells: [Train], span: Span) -> Reading? {
  proved require cells.size == @maps.firings.size
  spec fired = @listen(cells, span)
  claim every spot in @spots {
    if @favors(fired, bin_of(spot)) {
      result is some(reading) and bin_of(reading.best) == bin_of(spot)
    }
  }

  claim if result is some(reading) {
    reading.span == span
      and reading.firings == fired.sum()
      and @spots.has(reading.best)
      and @favors(fired, bin_of(reading.best))
  }

  @read_counts(@listen(cells, span), span)
}

// This has only the heard cells' counts and evidence to go on.
fn Decoder.read_counts(self, counts: [Count], span: Span) -> Reading? {
  proved require counts.size == @evidence.size

  firings = counts.sum()
  if firings == 0 { return none }

  // If all the spots tie, a bin could only win by having been visited in both directions.
  odds = @odds_given(counts)
  if all_tie(odds) { return none }

  // If another bin ties with the likeliest, the cells haven't chosen.
  chances = @chances_by_bin(odds)
  best = try @likeliest_spot(odds, chances)
  best_bin = bin_of(best)
  for bin, chance in chances {
    if bin != best_bin and not is_likelier(chances[best_bin], chance) { return none }
  }

  Reading { span, firings, best, chances }
}

// The likeliest bin wins, and then its likelier direction.
fn Decoder.likeliest_spot(self, odds: [F64], chances: [F64]) -> Spot? {
  proved require odds.size == @spots.size and chances.size == bin_count
  claim if result is some(best) { @spots.has(best) } else { @spots.is_empty() }
  claim every spot in @spots {
    if every bin, chance in chances { bin == bin_of(spot) or chance < chances[bin_of(spot)] } {
      result is some(best) and bin_of(best) == bin_of(spot)
    }
  }

  first = try @spots.find_max_by(spot => chances[bin_of(spot)])
  var best = first
  for i, spot in @spots {
    if bin_of(spot) == bin_of(@spots[first]) and odds[i] > odds[best] { best = i }
  }

  @spots[best]
}

// A cell fired, the spots don't all tie, and the bin is likelier than every other.
spec fn Decoder.favors(self, counts: [Count], bin: Bin) -> Bool {
  require counts.size == @evidence.size

  odds = @odds_given(counts)
  chances = @chances_by_bin(odds)
  counts.sum() > 0
    and not all_tie(odds)
    and every other, chance in chances { other == bin or is_likelier(chances[bin], chance) }
}

// How many times each cell that's heard fired in the span.
fn Decoder.listen(self, cells: [Train], span: Span) -> List<Count> {
  proved require cells.size == @maps.firings.size
  claim result.size == @heard.size
  claim every i, count in result {
    count == cells[@heard[i]].times.count(time => span.from <= time < span.to)
  }

  @heard.map(cell => cells[cell].count(span))
}

fn all_tie(odds: [F64]) -> Bool {
  claim if every chance in odds { chance == odds[0] } { result }

  top = odds.max_by(chance => chance) else return true
  not odds.any(other => is_likelier(top, other))
}

fn Decoder.chances_by_bin(self, odds: [F64]) -> List<F64> {
  proved require odds.size == @spots.size
  claim result.size == bin_count

  var chances = List.filled(bin_count, 0.0)
  for i, spot in @spots { chances[bin_of(spot)] += odds[i] }

  chances
}

fn is_likelier(chance: F64, other: F64) -> Bool {
  claim if result { other < chance }

  other < chance and not chance.is_near(other, tie_share * chance)
}

// The chance of each of the spots, given how many times each cell fired.
fn Decoder.odds_given(self, counts: [Count]) -> List<F64> {
  proved require counts.size == @evidence.size
  claim result.size == @spots.size

  var scores = List.filled(@spots.size, 0.0)
  for cell, count in counts {
    if count == 0 { continue }
    for i, weight in @evidence[cell] { scores[i] += F64(count) * weight }
  }

  // Scores are measured from the top one, since their own powers can be too small for a float.
  top = scores.max() else return []
  for edit score in scores { score = (score - top).exp() }

  total = scores.sum()
  for edit score in scores { score /= total }

  scores
}

// Reads a run with the maps of all the other runs.
pub fn read_left_out(
  recording: Recording,
  maps: Maps,
  hearing: Hearing,
  span: Span,
  step: Time,
) -> List<Reading> {
  proved require step > 0 and maps.agree_with(recording)
  spec others =
    Maps(recording, maps.runs.filter(run => not run.span.overlaps(span)), maps.is_smoothed)
  claim identical(
    result,
    Decoder(others, hearing).read(recording.cells, span, step, recording.route),
  )
  claim are_in_order(result) and every reading in result { span.holds(reading.span) }
  claim every reading in result { maps.time[reading.best] > 0 }

  Decoder(maps.without(recording, span), hearing)
    .read(recording.cells, span, step, proof_only(recording.route))
}

// The two recordings differ only in what the ignored cells fired, and so in those cells' maps.
pub spec fn agree_on_heard(real: Recording, other: Recording, hearing: Hearing) -> Bool {
  identical(real.route, other.route)
    and real.cells.size == other.cells.size
    and every cell, train in real.cells {
      not hearing.has(cell) or identical(train, other.cells[cell])
    }
}

// Whatever an ignored cell fired, and whatever its map, every step is read the same. That's so in a
// run, and in a rest, which touches none of the runs.
pub proof fn an_ignored_cell_has_no_say(
  real: Recording,
  maps: Maps,
  other: Recording,
  other_maps: Maps,
  hearing: Hearing,
  span: Span,
  step: Time,
) {
  require agree_on_heard(real, other, hearing) and step > 0
  require maps.agree_with(real) and other_maps.agree_with(other) and maps.runs == other_maps.runs
  require maps.is_smoothed == other_maps.is_smoothed

  claim identical(
    read_left_out(real, maps, hearing, span, step),
    read_left_out(other, other_maps, hearing, span, step),
  ) by {
    readings_agree(
      real,
      maps.without(real, span),
      other,
      other_maps.without(other, span),
      hearing,
      span,
      step,
    )
  }

  claim if every run in maps.runs { not run.span.overlaps(span) } {
    identical(
      Decoder(maps, hearing).read(real.cells, span, step, real.route),
      Decoder(other_maps, hearing).read(other.cells, span, step, other.route),
    )
  } by {
    readings_agree(real, maps, other, other_maps, hearing, span, step)
  }
}

// Reads the rat's place back from the firings.
//
// The question that's asked of each spot is: if the rat were there, how likely is it that these
// cells, and not others, would be the ones to fire? How fast they all fire doesn't come into it, so
// the same maps serve for a run, a quiet rest and a burst that's many times livelier than either.
import ./maps { Maps }
import ./recording { Recording }
import ./span { Span, Time }
import ./track { Place, Spot, bin_count, bin_of, middle_of }
import ./train { Train }

// This is added to every rate, in firings a second, so that one stray firing can't rule a spot out.
const stray_rate = 0.2

// Chances that differ by no more than this share tie, so that rounding never chooses a place.
const tie_share = 1e-9

// What the firings in a short span say. `chances` has one for each bin, and they add up to 1.
pub type Reading {
  pub readonly span: Span,
  pub readonly firings: Int,
  pub readonly best: Spot,
  pub readonly chances: List<F64>,
}
  claim @chances.size == bin_count
  // The place that the cells say is likelier than every other.
  claim every bin, chance in @chances { bin == bin_of(@best) or chance < @chances[bin_of(@best)] }

pub fn Reading.place(self) -> Place { middle_of(bin_of(@best)) }

pub fn Reading.certainty(self) -> F64 { @chances[bin_of(@best)] }

// The rat is looked for only in `spots`. For each cell that's listened to, `evidence` says how much
// one of its firings counts toward each of those.
pub type Decoder {
  pub readonly maps: Maps,
  cell_count: Size,
  spots: List<Spot>,
  evidence: List<List<F64>>,
}
  claim @spots == @maps.visited_spots()
  claim identical(@evidence, weigh(@maps, @cell_count))

// A decoder that listens to the first `cell_count` cells.
pub fn Decoder.new(take maps: Maps, cell_count: Size) -> Decoder {
  claim identical(result.maps, maps)

  Decoder { spots: maps.visited_spots(), evidence: weigh(maps, cell_count), maps, cell_count }
}

// The evidence is the logarithm of the cell's share of all the firing at the spot.
fn weigh(maps: Maps, cell_count: Size) -> List<List<F64>> {
  var evidence = List.filled(min(cell_count, maps.firings.size), List<F64>())
  for spot in maps.visited_spots() {
    rates = List.filled_by(evidence.size, cell => {
      stray_rate + (maps.rate(cell, spot) else panic("a visited spot has a rate"))
    })

    total = rates.sum()
    for cell, rate in rates { evidence[cell].push((rate / total).ln()) }
  }

  evidence
}

// Reads the span in steps, and leaves out those where no cell fired or no one place is likeliest.
//
// This is the only way to decode anything, and every caller has to prove that the maps come from
// this recording and hold no moment of the span. So no run can be read with its own maps.
pub fn Decoder.read(self, recording: Recording, span: Span, step: Time) -> List<Reading> {
  proved require @maps.agree_with(recording)
  proved require every run in @maps.runs { not run.span.overlaps(span) }
  claim every reading in result { span.holds(reading.span) and @maps.is_visited(reading.best) }

  var readings = List<Reading>()
  for piece in span.pieces(step) {
    if @read_piece(recording.cells, piece) is some(reading) { readings.push(reading) }
  }

  readings
}

// This is given the firings, and never the route.
fn Decoder.read_piece(self, cells: [Train], span: Span) -> Reading? {
  claim if result is some(reading) { reading.span == span and @spots.has(reading.best) }

  counts = List.filled_by(@evidence.size, cell => cells[cell].count(span))
  firings = counts.sum()
  if firings == 0 { return none }

  // If all the spots tie, a bin could only win by having been visited in both directions.
  odds = @odds_given(counts)
  top = try odds.max_by(chance => chance)
  if not odds.any(other => is_likelier(top, other)) { return none }

  var chances = List.filled(bin_count, 0.0)
  for i, spot in @spots { chances[bin_of(spot)] += odds[i] }

  // The likeliest bin wins, and then its likelier direction.
  var best = try @spots.find_max_by(spot => chances[bin_of(spot)])
  for i, spot in @spots {
    if bin_of(spot) == bin_of(@spots[best]) and odds[i] > odds[best] { best = i }
  }

  // If another bin ties with it, the cells haven't chosen.
  best_bin = bin_of(@spots[best])
  for bin, chance in chances {
    if bin != best_bin and not is_likelier(chances[best_bin], chance) { return none }
  }

  Reading { span, firings, best: @spots[best], chances }
}

fn is_likelier(chance: F64, other: F64) -> Bool {
  claim if result { other < chance }

  other < chance and not chance.is_near(other, tie_share * chance)
}

// The chance of each of the spots, given how many times each cell fired.
fn Decoder.odds_given(self, counts: [Size]) -> List<F64> {
  var scores = List.filled(@spots.size, 0.0)
  for cell, count in counts {
    if count == 0 { continue }
    for i, weight in @evidence[cell] { scores[i] += F64(count) * weight }
  }

  // Scores are measured from the top one, since their own powers can be too small for a float.
  top = scores.max() else return []
  for edit score in scores { score = (score - top).exp() }

  total = scores.sum()
  for edit score in scores { score /= total }

  scores
}

// Reads a run with the maps of all the other runs.
pub fn read_left_out(
  recording: Recording,
  maps: Maps,
  cell_count: Size,
  span: Span,
  step: Time,
) -> List<Reading> {
  proved require maps.agree_with(recording)

  Decoder(maps.without(recording, span), cell_count).read(recording, span, step)
}

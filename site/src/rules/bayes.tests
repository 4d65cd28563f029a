// A slow decoder, written from the rules in README.md, that shares no code with the real one.
import ./maps { Maps }
import ./span { Span }
import ./train { Train }

// The bin that the `heard` cells name in one step, if they name any.
pub fn bin_by_hand(maps: Maps, cells: [Train], heard: [Int], step: Span) -> Int? {
  counts = heard.map(cell => cells[cell].count(step))
  if counts.sum() == 0 { return none }

  var by_spot = List<F64>(), by_bin = List.filled(60, 0.0)
  for spot in 0..120 {
    if maps.time[spot] == 0 { continue }
    added = [spot - 1, spot, spot + 1].filter(other => {
      other == spot or (maps.is_smoothed and other.floor_div(60) == spot / 60)
    })

    time = added.sum(other => maps.time[other])
    rates = heard.map(cell => {
      0.2 + 1000.0 * F64(added.sum(other => maps.firings[cell][other])) / F64(time)
    })

    total = rates.sum()
    var likelihood = 1.0
    for i, count in counts {
      for _ in 0..count { likelihood *= rates[i] / total }
    }

    by_spot.push(likelihood)
    by_bin[spot % 60] += likelihood
  }

  if by_spot.is_empty() or leaders(by_spot).size == by_spot.size { return none }
  [bin] = leaders(by_bin) else return none
  bin
}

// The positions of the chances that are within one part in a billion of the highest.
fn leaders(chances: [F64]) -> List<Int> {
  top = chances.max() else return []
  List.filled_by(chances.size, i => i).filter(i => chances[i] / top >= 0.999_999_999)
}

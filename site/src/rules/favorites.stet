// Finds each cell's favorite place on its map.
import ./maps { Maps, Pool }
import ./recording { Recording }
import ./runs { Run }
import ./tally { most_runs }
import ./track { Bin, Heading, Spot, bin_count, bin_of, heading_of, spot_count }

// A favorite has to rest on this many firings, and stand this many times above the cell's average.
const fewest_firings = 4
const least_contrast = 3.0

// Fewer firings a second than this are no more than any cell's idle chatter.
pub const least_rate = 3.0

// A cell works both ways if it fires at least this share as fast when the rat comes back.
const least_return_share = 0.35

// In maps from fewer runs than this, a favorite may well be chance. It's found all the same.
pub const enough_runs = 10

pub table Direction | label: Str {
  east              | "Eastward"
  both              | "Both ways"
  west              | "Westward"
  unknown           | "Direction unknown"
}

pub data Favorite { spot: Spot, direction: Direction }

pub fn Favorite.bin(self) -> Bin {
  claim @spot == result or @spot == bin_count + result

  bin_of(@spot)
}

// A cell that fires everywhere alike, or hardly at all, has none.
pub fn find_favorite(maps: Maps, cell: Size) -> Favorite? {
  require cell < maps.firings.size
  claim if result is some(favorite) { maps.time[favorite.spot] > 0 }

  // A direction is given just when the rat has passed within a bin of the favorite both ways.
  claim if result is some(favorite) {
    (favorite.direction is :east | :both | :west) == every heading: Heading {
      any bin in 0..bin_count {
        (bin - favorite.bin()).abs() <= 1 and maps.time[heading.spot(bin)] > 0
      }
    }
  }

  // A bin is always pooled with its neighbors, so that one lucky firing doesn't make a favorite.
  spot = try maps.visited_spots().max_by(spot => maps.pool(cell, spot).rate())
  peak = maps.pool(cell, spot)
  average = Pool { firings: maps.firing_count(cell), time: maps.time.sum() }
  if peak.firings < fewest_firings
      or peak.rate() < max(least_rate, least_contrast * average.rate()) {
    return none
  }

  way_back = maps.pool(cell, heading_of(spot).opposite().spot(bin_of(spot)))
  if way_back.time == 0 { return Favorite { spot, direction: :unknown } }
  if way_back.rate() >= least_return_share * peak.rate() {
    return Favorite { spot, direction: :both }
  }

  Favorite { spot, direction: if heading_of(spot) == :east { :east } else { :west } }
}

// A cell's favorite and its direction are the same with smoothing as without.
pub proof fn smoothing_moves_no_favorite(recording: Recording, runs: [Run], cell: Size) {
  require runs.size <= most_runs and cell < recording.cells.size

  claim find_favorite(Maps(recording, runs, is_smoothed: true), cell)
    == find_favorite(Maps(recording, runs), cell)
}

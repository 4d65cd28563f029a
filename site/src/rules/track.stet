// The track, and where the rat is on it. Places are in millimeters from the west end.
import ./span { Time, minute }

pub const track_length = 3000

// The rat slows down to cross a narrow bridge, so it spends longer there than elsewhere.
pub const bridge_start = 1100
pub const bridge_end = 1400
pub const bridge_middle = (bridge_start + bridge_end) / 2

// A gate shuts off the east end for the first part of the hour.
pub const gate_place = 2100
pub const gate_opens = 15 * minute

// A camera notes the rat's place once in each frame.
pub const frame_length = 20

// The maps divide the track into bins.
pub const bin_length = 50
pub const bin_count = track_length / bin_length

// A spot is one bin, passed in one direction. The eastward spots come first.
pub const spot_count = 2 * bin_count

pub type Place = Int where 0 <= it < track_length
pub type Distance = Int where -track_length < it < track_length
pub type Bin = Int where 0 <= it < bin_count
pub type Spot = Int where 0 <= it < spot_count

pub table Heading | label: Str | arrow: Str | sign: Int {
  east            | "Eastward" | "→"        | 1
  west            | "Westward" | "←"        | -1
}

pub fn Heading.between(from: Int, to: Int) -> Heading {
  if to >= from { :east } else { :west }
}

pub fn Heading.opposite(self) -> Heading {
  if self == :east { :west } else { :east }
}

pub fn Heading.spot(self, bin: Bin) -> Spot {
  claim heading_of(result) == self and bin_of(result) == bin

  if self == :east { bin } else { bin_count + bin }
}

pub fn heading_of(spot: Spot) -> Heading {
  claim (result == :east) == (spot < bin_count)

  if spot < bin_count { :east } else { :west }
}

pub fn bin_of(spot: Spot) -> Bin {
  claim spot == result or spot == bin_count + result

  spot % bin_count
}

pub fn bin_at(place: Place) -> Bin {
  claim result * bin_length <= place < (result + 1) * bin_length

  place / bin_length
}

pub fn middle_of(bin: Bin) -> Place {
  claim result - bin * bin_length == (bin + 1) * bin_length - result

  bin * bin_length + bin_length / 2
}

// The first and last of a bin and its neighbors. At an end of the track it has only one.
pub fn bins_around(center: Bin) -> (Bin, Bin) {
  claim every bin: Bin { (result.0 <= bin <= result.1) == ((bin - center).abs() <= 1) }

  (max(center - 1, 0), min(center + 1, bin_count - 1))
}

// The rat's place in each of the camera's frames.
pub data Route { places: List<Place> } where places.size > 0

// After the last frame, the rat stays where it was last seen.
pub fn Route.at(self, time: Time) -> Place {
  claim every frame, place in @places {
    if frame * frame_length <= time < (frame + 1) * frame_length { result == place }
  }

  claim if time >= @places.size * frame_length { result == @places.last() }

  @places[min(time / frame_length, @places.size - 1)]
}

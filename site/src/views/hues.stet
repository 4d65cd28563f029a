// One color stands for one place, wherever it's used: on the track, in the lanes and in the maps.
import colors { Color, rgb }
import ../rules/favorites { Favorite }
import ../rules/track { Bin, bin_count }

// These run from the west end of the track to the east end.
const aurora = [
  rgb(196, 140, 255), rgb(94, 168, 255), rgb(47, 224, 214), rgb(118, 238, 120),
  rgb(255, 226, 85), rgb(255, 146, 74), rgb(255, 70, 130),
]

pub const placeless = rgb(150, 162, 184)

pub fn color_of_bin(bin: Bin) -> Color {
  along = bin * (aurora.size - 1)
  (stop, share) = (along / bin_count, F64(along % bin_count) / F64(bin_count))
  (from, to) = (aurora[stop].to_oklab(), aurora[stop + 1].to_oklab())
  colors.oklab(mix(from.0, to.0, share), mix(from.1, to.1, share), mix(from.2, to.2, share))
}

fn mix(from: F64, to: F64, share: F64) -> F64 { from + share * (to - from) }

// A cell has the color of its favorite place, or else gray.
pub fn color_of_cell(favorite: Favorite?) -> Color {
  if favorite is some(found) { color_of_bin(found.bin()) } else { placeless }
}

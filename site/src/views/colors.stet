// One color stands for one place, wherever it's used: on the track, in the lanes and in the maps.
import ../rules/favorites { Favorite }
import ../rules/track { Bin, bin_count }

pub data Color { red: Int, green: Int, blue: Int }

// These run from the west end of the track to the east end.
const aurora = [0xb890ff, 0x5ea8ff, 0x2fe0d6, 0x76ee78, 0xffe255, 0xff9a4a, 0xff6296]

const placeless = Color { red: 150, green: 162, blue: 184 }

pub fn color_of_bin(bin: Bin) -> Color {
  along = bin * (aurora.size - 1)
  (stop, share) = (along / bin_count, along % bin_count)
  (from, to) = (aurora[stop], aurora[stop + 1])
  Color {
    red: mix(from >> 16, to >> 16, share),
    green: mix(from >> 8, to >> 8, share),
    blue: mix(from, to, share),
  }
}

// Mixes the low bytes of two numbers, by a share that's out of `bin_count`.
fn mix(from: Int, to: Int, share: Int) -> Int {
  ((from & 255) * (bin_count - share) + (to & 255) * share) / bin_count
}

// A cell has the color of its favorite place, or else gray.
pub fn color_of_cell(favorite: Favorite?) -> Color {
  if favorite is some(found) { color_of_bin(found.bin()) } else { placeless }
}

pub fn Color.css(self) -> Text { "rgb({@red} {@green} {@blue})" }

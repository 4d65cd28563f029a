// How times and distances are written.
import ./span { Time, minute, second }

// Minutes and seconds, as in 12:03.250, with up to three decimal places.
pub fn clock(time: Time, places: Int = 3) -> Text {
  whole = "{time / minute}:{(time % minute / second).zero_pad(2)}"
  if places == 0 { return whole }
  "{whole}.{(time % second).zero_pad(3).first_bytes(places)}"
}

// A length of time, in the unit that suits it.
pub fn duration(length: Int) -> Text {
  if length < second { return "{length} ms" }
  if length < 2 * minute { return "{(F64(length) / F64(second)).to_fixed(1)} s" }
  "{(F64(length) / F64(minute)).to_fixed(0)} min"
}

pub fn centimeters(millimeters: Int) -> Text { "{(millimeters + 5) / 10} cm" }

// How times, distances and rats' names are written.
import ../rules/span { Time, minute, second }
import ../rules/track { Distance }

// Minutes and seconds, as in 12:03.250, with up to three decimal places.
pub fn clock(time: Time, places: Int = 3) -> Text {
  whole = "{time / minute}:{(time % minute / second).zero_pad(2)}"
  if places == 0 { return whole }
  "{whole}.{(time % second).zero_pad(3).first_bytes(places)}"
}

// A length of time, in the unit that suits it.
pub fn duration(length: Int) -> Text {
  if length < second { return "{length} ms" }
  if length < 2 * minute { return "{(F64(length) / F64(second)).to_fixed(1)} s" }
  "{(F64(length) / F64(minute)).to_fixed(0)} min"
}

pub fn centimeters(millimeters: Distance) -> Text { "{(millimeters + 5) / 10} cm" }

const names = ["Askeladd", "Solveig", "Peer", "Tussi", "Brunost", "Kari", "Fridtjof", "Vaffel"]

// The rats are numbered from 1. Once the names run out, they're used again with a number.
pub fn rat_name(rat: Size) -> Text {
  name = names[(rat - 1).floor_mod(names.size)]
  if rat <= names.size { name } else { "{name} {rat.ceil_div(names.size)}" }
}

// Reads a time such as 12:03.25, 12:03 or 723.25, with a point or a comma. It's none for a time
// that isn't in the hour, or that's finer than a millisecond.
pub fn parse_clock(text: Str) -> Time? {
  tidy = text.trim().replace(",", ".")
  (before_colon, after_colon) = tidy.cut(':')
  seconds_text = after_colon else return parse_seconds(tidy)
  minutes = try before_colon.parse_digits(10)
  rest = try parse_seconds(seconds_text)
  if minutes > 60 or rest >= minute { return none }
  Time.of(minutes * minute + rest)
}

fn parse_seconds(text: Str) -> Time? {
  (whole, fraction) = text.cut('.')
  seconds = try Time.of(try whole.parse_digits(10))
  places = fraction else ""
  if places.size > 3 { return none }
  Time.of(seconds * second + try places.pad_end(3, fill: '0').parse_digits(10))
}

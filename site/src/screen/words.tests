test clock {
  0, 3         => "0:00.000"
  723_050, 3   => "12:03.050"
  723_999, 1   => "12:03.9"
  3_600_000, 0 => "60:00"
}

test duration {
  999       => "999 ms"
  6_240     => "6.2 s"
  3_600_000 => "60 min"
}

test centimeters {
  24   => "2 cm"
  25   => "3 cm"
  2999 => "300 cm"
}

test rat_name {
  1  => "Askeladd"
  8  => "Vaffel"
  9  => "Askeladd 2"
  16 => "Vaffel 2"
}

test "two rats have one name only if they're one rat" (a: u16, b: u16) {
  expect (rat_name(Int(a) + 1) == rat_name(Int(b) + 1)) == (a == b)
}

test parse_clock {
  "12:03.25"              => 723_250
  " 12:03,005 "           => 723_005
  "12:03"                 => 723_000
  "723.25"                => 723_250
  "60:00"                 => 3_600_000
  "60:00.001"             => none
  "1:60"                  => none
  "1:02.0001"             => none
  "-1"                    => none
  "1:"                    => none
  ""                      => none
  "9223372036854775807:0" => none
  "9223372036854775807"   => none
}

test "a time reads back as it's written" (time: Time) { expect parse_clock(clock(time)) == time }

test "no text makes the reader panic" (text: Text) {
  expect parse_clock(text) is none or not text.is_blank()
}

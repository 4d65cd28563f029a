test clock {
  0, 3         => "0:00.000"
  723_050, 3   => "12:03.050"
  723_999, 1   => "12:03.9"
  3_600_000, 0 => "60:00"
}

test duration {
  999       => "999 ms"
  6_240     => "6.2 s"
  3_600_000 => "60 min"
}

test centimeters {
  24   => "2 cm"
  25   => "3 cm"
  2999 => "300 cm"
}

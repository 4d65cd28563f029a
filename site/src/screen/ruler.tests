fn labels(from: F64, length: F64) -> Text {
  ticks(Viewport(from, length)).map(tick => tick.label).join(" ")
}

test labels {
  0.0, 3_600_000.0 => "0:00 10:00 20:00 30:00 40:00 50:00 60:00"
  58_500.0, 4000.0 => "0:58.5 0:59.0 0:59.5 1:00.0 1:00.5 1:01.0 1:01.5 1:02.0 1:02.5"
  1000.5, 100.0    => "0:01.02 0:01.04 0:01.06 0:01.08 0:01.10"
}

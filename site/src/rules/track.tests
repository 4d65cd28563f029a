// The rat is seen at 10, 20 and 30 mm, in frames of 20 ms.
fn place_at(time: Time) -> Place { Route { places: [10, 20, 30] }.at(time) }

test place_at {
  0         => 10
  19        => 10
  20        => 20
  59        => 30
  3_600_000 => 30
}

const mixed: List<Favorite?> = [
  Favorite { spot: 5, direction: :east },
  none,
  Favorite { spot: 60 + 40, direction: :west },
  Favorite { spot: 60 + 2, direction: :both },
  Favorite { spot: 30, direction: :east },
]

test arrange {
  mixed, :recorded     => [0, 1, 2, 3, 4]
  mixed, :by_place     => [2, 4, 0, 3, 1]
  mixed, :by_direction => [4, 0, 3, 2, 1]
  [], :by_place        => []
}

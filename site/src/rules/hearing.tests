test "the cells that are heard are listed in order, and counted" {
  hearing = Hearing.first(5).ignoring([3, 0, 3, 39])
  expect hearing.cells(40) == [1, 2, 4] and hearing.cells(3) == [1, 2] and hearing.count() == 3
  expect Hearing.first(0).count() == 0 and all_cells.count() == 40
  expect all_cells.has_all() and not all_cells.ignoring([17]).has_all()
}

test "the sketch fills the grid" {
  expect sketch.size == rows and sketch.all(line => line.size == columns)
}

test "there are two ways out" {
  expect features.filter(it => it.is_exit) == [:cuff, :toe_hole]
}

test "the end of one row doesn't touch the start of the next" {
  expect not touches(square_at(11, 7), square_at(0, 8))
  expect around(square_at(0, 8)) == [square_at(1, 8), square_at(0, 7)]
}

test "rooms have three, four or five squares" {
  expect small.all(shape => shape.cells.size == 3)
  expect medium.all(shape => shape.cells.size == 4)
  expect large.all(shape => shape.cells.size == 5)
}

test "a turn is clockwise" {
  expect drawn("#../###").rotated().at(2, 1) == drawn("##/#./#.").at(2, 1)
}

test "every shape stays in one piece as it turns, and is back after four turns" {
  for first in small + medium + large {
    var shape = first
    for _ in 0..4 {
      shape = shape.rotated()
      room = shape.at(boot.columns - shape.width, boot.rows - shape.height)
      var joined: Room = [room[0]]
      for _ in room {
        joined =
          room.filter(square => joined.any(near => near == square or boot.touches(near, square)))
      }

      expect Set.of(joined).size == first.cells.size
    }

    expect shape == first
  }
}

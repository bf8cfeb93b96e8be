import ./sketches { sketch, squares }

// 0 means that the room is shut in.
fn climbs(first_row: Int, lines: Str) -> List<Int> {
  sketch(first_row, lines).ways_out().map(route => route.size)
}

test "a family walks along the sole to the toe" { expect climbs(8, "aaa........>") == [9] }

test "a family climbs a lace to the cuff, from its best door" {
  plan = sketch(1, """
    ..a|
    .aa|
    """)
  expect plan.ways_out() == [squares([(3, 1), (3, 0)])]
}

test "nobody walks on air, or through another home" {
  expect climbs(5, "aaa") == [0]
  expect climbs(8, "aaa.bbb....>") == [0, 5]
}

test "a roof is a walkway" {
  expect climbs(0, """
    aa.^
    bbb|
    """)
    == [2, 2]
}

test "there are no doors in floors or ceilings" {
  expect climbs(4, "...aa") == [0]
  expect climbs(7, "aaa") == [0]
}

test "stairs lead over another home, and nobody jumps down" {
  expect climbs(8, "aaa#bbb#...>") == [11, 5]
  expect climbs(8, "aaa#bbb....>") == [0, 5]
}

test "a room that's built over a lace cuts it, and one that's over an exit closes it" {
  expect climbs(1, """
    ..bbb
    aaa|.
    """)
    == [0, 0]
  expect climbs(8, "aaa......bbb") == [0, 0]
}

test "the nearer exit is the one that counts" {
  expect climbs(4, """
    aaa#
    ...#
    ...#
    ...#
    ...#
    """)
    == [5]
  expect climbs(4, """
    ...#....
    ...#....
    ...#....
    ...#aaa|
    ...#...#
    """)
    == [6]
}

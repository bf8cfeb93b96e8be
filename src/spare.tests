import ./sketches { built, squares }

// The room's only door opens onto the top of a stair, next to the lace.
const ledge = """
  aa.|..
  ..#|.o
  """

test "with nobody housed, every stair is spare" {
  expect spare_stairs(built(8, "#.#")) == squares([(0, 8), (2, 8)])
  expect spare_stairs(Layout.new()) == []
}

test "a stair that a way out passes through isn't spare, even if nobody climbs it" {
  layout = built(7, """
    ..#....|
    #aaa#....#.>
    """)
  expect spare_stairs(layout) == squares([(2, 7), (0, 8)])
}

test "a stair on any of several equally short ways isn't spare" {
  layout = built(6, """
    aaa#
    ...##
    ...###.....>
    """)
  expect spare_stairs(layout) == []
}

test "no stair is spare on equally short ways that have different doors and exits" {
  layout = built(4, """
    ...#...
    ...#aao|.
    .....a.|.o.
    .....a.|....
    .....a#....>
    """)
  expect layout.ways_out[0].size == 6 and spare_stairs(layout) == []
}

test "a stair on a way that's just one square longer is spare" {
  layout = built(4, """
    ...#...
    ...#..o|.
    ...#aa.|.o.
    .....a.|....
    .....a#....>
    """)
  expect layout.ways_out[0].size == 6 and spare_stairs(layout) == squares([(3, 4), (3, 5), (3, 6)])
}

test "a stair is spare only if no family uses it" {
  layout = built(4, """
    aaa#...
    ......o|.
    #......|.o.
    .......|....
    bbb..#.....>
    """)
  expect spare_stairs(layout) == squares([(0, 6)])
}

test "every spare stair comes down, and no other" {
  expect tidied(built(8, "#aaa#....#")) == built(8, ".aaa#....#")
  expect tidied(built(8, "######")) == Layout.new()
}

test "a stair stays if a family would be shut in without its top, and the rest come down" {
  layout = built(2, "{ledge}\n#...#")
  expect spare_stairs(layout) == squares([(0, 4), (4, 4)])
  expect tidied(layout) == built(2, ledge)
  expect tidied(built(2, ledge)) == built(2, ledge)
}

test "a stair whose top is on the shortest way out stays, even if there's a longer way" {
  layout = built(0, """
    aa.^..
    .a#|.o
    .aa|..
    """)
  expect layout.ways_out[0].size == 2 and tidied(layout) == layout
}

test "tidying keeps the stair of the shortest way out, and takes that of a longer one" {
  layout = built(0, """
    aa.^..
    .a#|.o
    .a.|..
    .a#|.o
    """)
  expect tidied(layout).plan.stairs == squares([(2, 1)])
}

test "of two stairs whose tops would do equally well, both stay" {
  layout = built(0, """
    aa.^.a
    ..#|#o
    """)
  expect tidied(layout) == layout
}

test "a stair is spare if the way above it has a lace or a stair of its own" {
  layout = built(2, """
    ...|..
    aa#|.o
    ..##...
    """)
  expect spare_stairs(layout) == squares([(2, 4), (3, 4)])
}

test "a stair in the top row has no top to stand on" {
  expect spare_stairs(built(0, "#a#^#")) == squares([(0, 0), (4, 0)])
}

import ./sketches { built, squares }

test "with nobody housed, every stair is spare" {
  expect stairs_in(built(8, "#.#")) == squares([(0, 8), (2, 8)])
  expect stairs_in(Layout.new()) == []
}

test "a stair that a way out passes through isn't spare, even if nobody climbs it" {
  layout = built(7, """
    ..#....|
    #aaa#....#.>
    """)
  expect stairs_in(layout) == squares([(2, 7), (0, 8)])
}

test "a stair on any of several equally short ways isn't spare" {
  layout = built(6, """
    aaa#
    ...##
    ...###.....>
    """)
  expect stairs_in(layout) == []
}

test "equally short ways may begin at different doors, and end at different exits" {
  layout = built(4, """
    ...#...
    ...#aao|.
    .....a.|.o.
    .....a.|....
    .....a#....>
    """)
  expect layout.ways_out[0].size == 6 and stairs_in(layout) == []
}

test "a stair on a way that's just one square longer is spare" {
  layout = built(4, """
    ...#...
    ...#..o|.
    ...#aa.|.o.
    .....a.|....
    .....a#....>
    """)
  expect layout.ways_out[0].size == 6 and stairs_in(layout) == squares([(3, 4), (3, 5), (3, 6)])
}

test "a stair has to be spare for every family" {
  layout = built(4, """
    aaa#...
    ......o|.
    #......|.o.
    .......|....
    bbb..#.....>
    """)
  expect stairs_in(layout) == squares([(0, 6)])
}

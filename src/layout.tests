import ./sketches { built, squares }

fn one_home() -> Layout { built(8, "aaa#.......>") }

test "a room is refused over leather, a room or a stair" {
  expect one_home().with_room(squares([(4, 0), (5, 0), (6, 0)])) fails :outside_boot
  expect one_home().with_room(squares([(2, 6), (2, 7), (2, 8)])) fails :on_room(0)
  expect one_home().with_room(squares([(3, 6), (3, 7), (3, 8)])) fails :on_stair
}

test "a room is refused if its own family couldn't get out" {
  expect one_home().with_room(squares([(0, 5), (1, 5), (2, 5)])) fails :no_doorstep
  expect one_home().with_room(squares([(4, 6), (5, 6), (6, 6)])) fails :dead_end
}

test "a room is refused if it shuts a neighbor in, until a stair leads over it" {
  blocker = squares([(4, 8), (5, 8), (6, 8)])
  expect one_home().with_room(blocker) fails :shuts_in(0)
  expect one_home().with_stair(boot.square_at(7, 8)).with_room(blocker).ways_out[0].size == 11
}

test "a refusal names the room that would be shut in, when that isn't the first" {
  layout = built(0, "aaa^").with_room(squares([(0, 8), (1, 8), (2, 8)]))
  expect layout.with_room(squares([(4, 8), (5, 8), (6, 8)])) fails :shuts_in(1)
}

test "a stair needs a free square with no lace" {
  expect one_home().with_stair(boot.square_at(11, 0)) fails :outside_boot
  expect one_home().with_stair(boot.square_at(0, 8)) fails :on_room(0)
  expect one_home().with_stair(boot.square_at(3, 8)) fails :on_stair
  expect one_home().with_stair(boot.square_at(3, 1)) fails :on_lace
}

test "there are six stairs" {
  expect one_home().stairs_left() == 5
  expect built(8, "######").with_stair(0) fails :no_stairs_left
}

test "a stair that nobody needs goes back to the supply" {
  expect one_home().without_stair(boot.square_at(3, 8)) == built(8, "aaa")
  expect built(8, "######").without_stair(boot.square_at(2, 8)).with_stair(0).stairs_left() == 0
}

test "a stair that's needed stays, and the refusal names the first room that needs it" {
  layout = built(6, """
    ccc#
    ...#
    bbb#aaa#...>
    """)
  expect layout.without_stair(boot.square_at(7, 8)) fails :shuts_in(1)
  expect layout.without_stair(boot.square_at(3, 7)) fails :shuts_in(2)

  // They can stand on top of the stair below.
  expect layout.without_stair(boot.square_at(3, 6)).ways_out == layout.ways_out
}

test "a moved room may overlap its old place, and nothing else" {
  layout = built(8, "aaa#bbb#...>")
  corner = squares([(1, 8), (2, 7), (2, 8)])
  expect layout.with_room_moved(0, corner).plan.rooms == [corner, layout.plan.rooms[1]]
  expect layout.with_room_moved(1, corner) fails :on_room(0)
  expect layout.with_room_moved(0, layout.plan.rooms[1]) fails :on_room(1)
  expect layout.with_room_moved(0, squares([(1, 8), (2, 8), (3, 8)])) fails :on_stair
  expect layout.with_room_moved(0, squares([(4, 0), (5, 0), (6, 0)])) fails :outside_boot
}

test "a room can't move if a neighbor needs its roof, and that comes before its own way out" {
  layout = built(7, """
    .bbb...|
    ....aaa#...>
    """)
  row = each(0, 5)
  expect layout.with_room_moved(0, squares([(0, row), (1, row), (2, row)])) fails :shuts_in(1)
}

test "a moved room needs a way out, and its own old roof isn't one" {
  layout = built(8, "....aaa#...>")
  beside_roof = squares([(1, 7), (2, 7), (3, 7)])
  expect layout.with_room(beside_roof).ways_out.size == 2
  expect layout.with_room_moved(0, beside_roof) fails :no_doorstep
}

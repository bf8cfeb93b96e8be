import ./sketches { built, sketch, squares }

test "light fades with distance, but only to a glimmer" {
  light = in_squares(Plan {})
  expect light[boot.square_at(0, 1)..boot.square_at(7, 1)] == [1, 1, 2, 3, 3, 4, 0]
  expect in_rooms(built(8, "aaa........>")) == [1]
}

test "a room that covers an eyelet takes it from its neighbor" {
  layout = built(1, """
    ...|ao
    ...|aa
    """)
  expect in_rooms(layout) == [4]
  shaded =
    layout.with_room(squares([(4, 0), (5, 0), (5, 1)])).with_room(squares([(4, 3), (5, 3), (5, 4)]))
  expect in_rooms(shaded) == [3, 5, 5]
}

test "light doesn't pass through a room" {
  plan = sketch(0, """
    .a.^
    aa.|
    """)
  expect in_squares(plan)[..4] == [0, 0, 3, 4]
}

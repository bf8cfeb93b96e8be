import ./shape { Shape }

fn App.shapes(self) -> [Shape; 3] { [@hand.shape(0), @hand.shape(1), @hand.shape(2)] }

// Expects f to reach just the places that can be reached by hand, and are allowed.
fn App.check_finding(edit self) {
  var by_hand = Set<Room>(), found = Set<Room>()
  for _ in 0..4 {
    @rotate()
    for square in 0..108 {
      @move_by(-20, -20)
      @move_by(square % 12, square / 12)
      if @prospect() is not :refused(_) { by_hand.add(@held_squares()) }
    }
  }

  for _ in 0..by_hand.size {
    @find_place()
    found.add(@held_squares())
  }

  expect found == by_hand and found.size > 10
}

test "what's held stays on the grid as it's moved, turned and swapped" {
  var app = App.new(1)
  app.toggle_stair()
  app.move_by(each(-20, 20), each(-20, 20))
  expect app.held_squares() is [0 | 11 | 96 | 107]
  app.choose(2)
  app.rotate()
  expect app.held_squares().size == 5
}

test "a room is built just where it's held, and the next family brings its own shapes" {
  var app = App.new(1)
  app.choose(1)
  held = app.held_squares()
  app.make_move()
  expect app.game.layout.plan.rooms == [held]
  expect app.shapes() == app.game.arrivals[1].shapes and app.hand.choice == 0
}

test "a refused room changes nothing" {
  var app = App.new(1)
  app.move_by(20, -20)
  before = copy app
  app.make_move()
  expect app.prospect() is :refused(:outside_boot) and app == before
}

test "a stair doesn't use up the family's turn" {
  var app = App.new(1)
  app.rotate()
  turned = app.shapes()
  app.toggle_stair()
  app.make_move()
  expect app.game.turn == 0 and app.game.layout.stairs_left() == 5 and app.shapes() == turned
}

test "rooms, stairs and sending a family away can all be undone" {
  var app = App.new(1)
  app.make_move()
  app.send_away()
  app.toggle_stair()
  app.move_by(5, 0)
  app.make_move()
  app.undo()
  expect app.game.turn == 2 and app.game.layout.stairs_left() == 6
  for _ in 0..3 { app.undo() }
  expect app.game == Game.new(1) and app.shapes() == App.new(1).shapes()
}

test "finding a place visits every allowed one, and no other" {
  var app = App.new(1)
  app.make_move()
  app.choose(each(0, 1, 2))
  app.check_finding()
}

test "finding a place for a picked home visits every allowed one, including the one it has" {
  var app = App.new(1)
  app.make_move()
  app.pick_next()
  app.choose(each(0, 1, 2))
  app.check_finding()
}

test "a picked home is turned as it stands, and its other shapes as they were offered" {
  var app = App.new(1)
  offered = app.shapes()
  app.rotate()
  app.choose(2)
  for _ in 0..each(0..4) { app.rotate() }
  app.find_place()
  standing = app.hand.shape(2)
  app.make_move()
  app.pick_next()
  expect app.shapes() == [offered[0], offered[1], standing] and app.hand.choice == 2
}

test "a picked stair is all that's held, and going back brings back the newcomers' room or stair" {
  var app = App.new(1)
  app.toggle_stair()
  stair = app.held_squares()[0]
  app.make_move()
  app.move_by(3, 0)
  if each(false, true) { app.toggle_stair() }
  before = copy app
  app.pick_next()
  expect app.move_kind() == :taking_down_stair(stair) and app.held_squares() == [stair]
  app.drop_pick()
  expect app == before
}

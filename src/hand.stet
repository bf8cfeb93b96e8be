// What the player is holding: one of a family's three shapes or a stair, and the kind of move that
// it's held for.
import ./boot { Square }
import ./plan { Room }
import ./shape { Rotation, Shape }

pub type Choice = Int where 0 <= it < 3

pub type MoveKind =
  | placing_room
  | placing_stair
  | moving_home(room_index: Size)
  | taking_down_stair(Square)

// Whether this changes something that's already built, which the player has picked.
pub fn MoveKind.is_pick(self) -> Bool { self is :moving_home(_) | :taking_down_stair(_) }

pub fn MoveKind.holds_room(self) -> Bool { self is :placing_room | :moving_home(_) }

pub type Hand {
  pub readonly move_kind: MoveKind = :placing_room,
  pub readonly offered: [Shape; 3],
  pub readonly choice: Choice = 0,
  // Whether the player has just looked for a place for this shape, and there was none.
  pub readonly fits_nowhere: Bool = false,
  // How far the player has rotated each of the shapes.
  rotations: [Rotation; 3] = [0, 0, 0],
  // The top left corner of what's being held.
  column: Int = 0,
  row: Int = boot.rows - 1,
}
  claim every method except [offer] { identical(@offered, old @offered) }

  // The newcomers' hand goes between a room and a stair, but a picked thing stays picked.
  claim every method except [offer] {
    if (old @move_kind).is_pick() { @move_kind == old @move_kind } else { not @move_kind.is_pick() }
  }

// Holds the first shape in the heel.
pub fn Hand.new(offered: [Shape; 3]) -> Hand {
  var hand = Hand { offered }
  hand.settle()
  hand
}

// Holds a picked home's room where it stands, rotated as it stands.
pub fn Hand.over_home(offered: [Shape; 3], room_index: Size, room: Room) -> Hand {
  claim identical(result.offered, offered) and result.move_kind == :moving_home(room_index)

  for choice in 0..3 {
    for rotation in 0..4 {
      trial = offered[choice].rotated_by(rotation)
      (column, row) = first_place(trial, 0, squares => squares == room) else continue
      var hand = Hand { move_kind: :moving_home(room_index), offered, choice, column, row }
      hand.rotations[choice] = rotation
      return hand
    }
  }

  panic("a home has one of its family's shapes")
}

// Holds a picked stair. The shapes are kept as they are, since the card goes on showing them.
pub fn Hand.over_stair(self, square: Square) -> Hand {
  Hand { ..self, move_kind: :taking_down_stair(square), fits_nowhere: false }
}

// Holds the first of another family's shapes, in the same place.
pub fn Hand.offer(edit self, offered: [Shape; 3]) {
  self = Hand { offered, column: @column, row: @row }
  @settle()
}

// One of the three shapes, as the player has rotated it.
pub fn Hand.shape(self, choice: Choice) -> Shape { @offered[choice].rotated_by(@rotations[choice]) }

fn Hand.held_shape(self) -> Shape {
  if @move_kind.holds_room() { @shape(@choice) } else { shape.one_square }
}

pub fn Hand.squares(self) -> List<Square> {
  if @move_kind is :taking_down_stair(square) { [square] } else { @held_shape().at(@column, @row) }
}

// Follows every change to what's held, or to the game.
pub fn Hand.settle(edit self) {
  @fits_nowhere = false
  held = @held_shape()
  @column = @column.clamp(0, boot.columns - held.width)
  @row = @row.clamp(0, boot.rows - held.height)
}

pub fn Hand.move_by(edit self, columns: Int, rows: Int) {
  @column += columns
  @row += rows
  @settle()
}

pub fn Hand.choose(edit self, choice: Choice) {
  @choice = choice
  if @move_kind is :placing_stair { @move_kind = :placing_room }
  @settle()
}

pub fn Hand.rotate(edit self) {
  if not @move_kind.holds_room() { return }
  @rotations[@choice] = (@rotations[@choice] + 1) % 4
  @settle()
}

pub fn Hand.toggle_stair(edit self) {
  require not @move_kind.is_pick()

  @move_kind = if @move_kind is :placing_stair { :placing_room } else { :placing_stair }
  @settle()
}

// Moves the chosen shape to the next place where it's allowed, in reading order, and rotates it
// each time that it has been all through the boot.
pub fn Hand.find_place(edit self, is_allowed: fn(Room) -> Bool) {
  @choose(@choice)
  var first: Int = boot.square_at(@column, @row) + 1
  for lap in 0..=4 {
    rotation = (@rotations[@choice] + lap) % 4
    if first_place(@offered[@choice].rotated_by(rotation), first, is_allowed)
        is some((column, row)) {
      (@column, @row) = (column, row)
      @rotations[@choice] = rotation
      return
    }

    first = 0
  }

  @fits_nowhere = true
}

fn first_place(trial: Shape, first: Int, is_wanted: fn(Room) -> Bool) -> (Int, Int)? {
  for square in first..boot.square_count {
    (column, row) = (boot.column_of(square), boot.row_of(square))
    if column + trial.width > boot.columns or row + trial.height > boot.rows { continue }
    if is_wanted(trial.at(column, row)) { return (column, row) }
  }

  none
}

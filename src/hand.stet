// What the player is holding: one of a family's three shapes, or a stair, somewhere on the grid.
import ./boot
import ./plan { Room }
import ./shape { Rotation, Shape }

pub type Choice = Int where 0 <= it < 3

pub type Hand {
  pub readonly offered: [Shape; 3],
  pub readonly choice: Choice = 0,
  pub readonly has_stair: Bool = false,
  // Whether the player has just looked for a place for this shape, and there was none.
  pub readonly fits_nowhere: Bool = false,
  // How far the player has rotated each of the shapes.
  rotations: [Rotation; 3] = [0, 0, 0],
  // The top left corner of what's being held.
  column: Int = 0,
  row: Int = boot.rows - 1,
}
  claim every method except [offer] { identical(@offered, old @offered) }

// Holds the first shape in the heel.
pub fn Hand.new(offered: [Shape; 3]) -> Hand {
  var hand = Hand { offered }
  hand.settle()
  hand
}

// Holds a room where it stands, rotated as it stands.
pub fn Hand.over(offered: [Shape; 3], room: Room) -> Hand {
  claim identical(result.offered, offered) and not result.has_stair

  for choice in 0..3 {
    for rotation in 0..4 {
      trial = offered[choice].rotated_by(rotation)
      (column, row) = first_place(trial, 0, squares => squares == room) else continue
      var hand = Hand { offered, choice, column, row }
      hand.rotations[choice] = rotation
      return hand
    }
  }

  panic("a home has one of its family's shapes")
}

// Holds the first of another family's shapes, in the same place.
pub fn Hand.offer(edit self, offered: [Shape; 3]) {
  self = Hand { offered, column: @column, row: @row }
  @settle()
}

// One of the three shapes, as the player has rotated it.
pub fn Hand.shape(self, choice: Choice) -> Shape { @offered[choice].rotated_by(@rotations[choice]) }

fn Hand.held_shape(self) -> Shape {
  if @has_stair { shape.one_square } else { @shape(@choice) }
}

pub fn Hand.squares(self) -> Room { @held_shape().at(@column, @row) }

// Follows every change to what's held, or to the game.
pub fn Hand.settle(edit self) {
  @fits_nowhere = false
  held = @held_shape()
  @column = @column.clamp(0, boot.columns - held.width)
  @row = @row.clamp(0, boot.rows - held.height)
}

pub fn Hand.move_by(edit self, columns: Int, rows: Int) {
  @column += columns
  @row += rows
  @settle()
}

pub fn Hand.choose(edit self, choice: Choice) {
  @choice = choice
  @has_stair = false
  @settle()
}

pub fn Hand.rotate(edit self) {
  if @has_stair { return }
  @rotations[@choice] = (@rotations[@choice] + 1) % 4
  @settle()
}

pub fn Hand.toggle_stair(edit self) {
  @has_stair = not @has_stair
  @settle()
}

// Moves the chosen shape to the next place where it's allowed, in reading order, and rotates it
// each time that it has been all through the boot.
pub fn Hand.find_place(edit self, is_allowed: fn(Room) -> Bool) {
  @choose(@choice)
  var first: Int = boot.square_at(@column, @row) + 1
  for lap in 0..=4 {
    rotation = (@rotations[@choice] + lap) % 4
    if first_place(@offered[@choice].rotated_by(rotation), first, is_allowed)
        is some((column, row)) {
      (@column, @row) = (column, row)
      @rotations[@choice] = rotation
      return
    }

    first = 0
  }

  @fits_nowhere = true
}

fn first_place(trial: Shape, first: Int, is_wanted: fn(Room) -> Bool) -> (Int, Int)? {
  for square in first..boot.square_count {
    (column, row) = (boot.column_of(square), boot.row_of(square))
    if column + trial.width > boot.columns or row + trial.height > boot.rows { continue }
    if is_wanted(trial.at(column, row)) { return (column, row) }
  }

  none
}

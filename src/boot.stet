// The empty boot, seen from the side as a grid of squares.

pub const columns = 12
pub const rows = 9
pub const square_count = columns * rows

// Squares are numbered in reading order.
pub type Square = Int where 0 <= it < square_count

pub table Feature | is_inside: Bool | is_ladder: Bool | is_exit: Bool | lets_in_light: Bool {
  outside         | false           | false           | false         | false
  lining          | true            | false           | false         | false
  eyelet          | true            | false           | false         | true
  lace            | true            | true            | false         | false
  cuff            | true            | true            | true          | true
  toe_hole        | true            | false           | true          | true
}

const sketch: List<Text> = [
  "...^..      ",
  "...|.o      ",
  "...|..      ",
  "...|.o      ",
  ".......     ",
  "......o|.   ",
  ".......|.o. ",
  ".......|....",
  "...........>",
]

table sketched_feature(mark: u8) -> Feature {
  '.'  => :lining
  'o'  => :eyelet
  '|'  => :lace
  '^'  => :cuff
  '>'  => :toe_hole
  else => :outside
}

const features: List<Feature> = sketch.join("").bytes.map(mark => sketched_feature(mark))

pub fn feature(square: Square) -> Feature { features[square] }

pub fn column_of(square: Square) -> Int { square % columns }
pub fn row_of(square: Square) -> Int { square / columns }

pub fn square_at(column: Int, row: Int) -> Square {
  require 0 <= column < columns, 0 <= row < rows

  row * columns + column
}

pub fn is_beside(a: Square, b: Square) -> Bool {
  claim result == (row_of(a) == row_of(b) and (column_of(a) - column_of(b)).abs() == 1)

  (a + 1 == b or b + 1 == a) and row_of(a) == row_of(b)
}

pub fn is_just_above(upper: Square, lower: Square) -> Bool { upper + columns == lower }

// Squares that only meet at a corner don't touch.
pub fn touches(a: Square, b: Square) -> Bool {
  claim result == ((column_of(a) - column_of(b)).abs() + (row_of(a) - row_of(b)).abs() == 1)

  is_beside(a, b) or is_just_above(a, b) or is_just_above(b, a)
}

pub fn around(square: Square) -> List<Square> {
  claim every other: Square { result.has(other) == touches(square, other) }

  var found = List<Square>()
  if column_of(square) < columns - 1 { found.push(square + 1) }
  if column_of(square) > 0 { found.push(square - 1) }
  if row_of(square) > 0 { found.push(square - columns) }
  if row_of(square) < rows - 1 { found.push(square + columns) }
  found
}

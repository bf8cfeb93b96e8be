// The shapes that a room can have.
import ./boot
import ./plan { Room }

// The cells are columns and rows within the shape's width and height.
pub type Shape {
  pub readonly width: Int,
  pub readonly height: Int,
  pub readonly cells: List<(Int, Int)>,
}

// A number of quarter turns.
pub type Rotation = Int where 0 <= it < 4

pub const one_square: Shape = drawn("#")

pub const small: List<Shape> = ["###", "#./##"].map(rows => drawn(rows))

pub const medium: List<Shape> =
  ["####", "##/##", ".#./###", "#../###", "..#/###", ".##/##.", "##./.##"].map(rows => drawn(rows))

pub const large: List<Shape> = [
  "##./###", ".##/###", "#.#/###", "#../#../###", "#.../####", "..#./####",
].map(rows => drawn(rows))

fn drawn(rows: Str) -> Shape {
  lines = rows.split('/').list()
  var cells = List<(Int, Int)>()
  for row, line in lines {
    for column, mark in line.bytes {
      if mark == '#' { cells.push((column, row)) }
    }
  }

  Shape { width: lines[0].size, height: lines.size, cells }
}

// A quarter turn clockwise.
pub fn Shape.rotated(self) -> Shape {
  Shape {
    width: @height,
    height: @width,
    cells: @cells.map(((column, row)) => (@height - 1 - row, column)),
  }
}

pub fn Shape.rotated_by(self, rotation: Rotation) -> Shape {
  var shape = copy self
  for _ in 0..rotation { shape = shape.rotated() }
  shape
}

// The squares that it covers, in reading order, when its top left corner is here.
pub fn Shape.at(self, column: Int, row: Int) -> Room {
  require 0 <= column <= boot.columns - @width, 0 <= row <= boot.rows - @height

  @cells.map(((x, y)) => boot.square_at(column + x, row + y)).sorted()
}

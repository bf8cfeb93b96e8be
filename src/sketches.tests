// Lets a test draw its rooms and stairs.
import ./boot { Square }
import ./layout { Layout }
import ./plan { Plan }

// The lines are the rows of the boot from `first_row` on. The letters a, b, c and
// so on are rooms, in that order, and # is a stair. Anything else is only there to be read.
pub fn sketch(first_row: Int, lines: Str) -> Plan {
  var plan = Plan {}
  for row, line in lines.lines() {
    for column, mark in line.bytes {
      square = boot.square_at(column, first_row + row)
      if mark == '#' { plan.stairs.push(square) }
      if mark is 'a'..='k' {
        index = Int(mark - 'a')
        while plan.rooms.size <= index { plan.rooms.push([]) }
        plan.rooms[index].push(square)
      }
    }
  }

  plan
}

// Builds a sketch's stairs, and then its rooms.
pub fn built(first_row: Int, lines: Str) -> Layout {
  plan = sketch(first_row, lines)
  var layout = Layout.new()
  for square in plan.stairs { layout = layout.with_stair(square) }
  for room in plan.rooms { layout = layout.with_room(room) }
  layout
}

pub fn squares(places: [(Int, Int)]) -> List<Square> {
  places.map(((column, row)) => boot.square_at(column, row))
}

// Draws rooms: their walls, windows and doors, and who lives there.
import extra/tui { Color, Frame, Style }
import ./boot { Square }
import ./comfort { Household }
import ./family { Family }
import ./picture { corner, square_height, square_width }

// A column and a row of the terminal.
type Cell = (Int, Int)

const door_paint: Color = :numbered(88)
const window = Style { color: :numbered(16), background: :numbered(220), bold: true }

table wallpaper(family: Family) -> Color {
  :aglet  => :numbered(217)
  :bobbin => :numbered(117)
  :cobble => :numbered(215)
  :darner => :numbered(183)
  :fleece => :numbered(104)
  :gusset => :numbered(152)
  :hooper => :numbered(186)
  :inkle  => :numbered(74)
  :muslin => :numbered(254)
  :tassel => :numbered(175)
  :welt   => :numbered(173)
}

pub fn family_style(family: Family) -> Style {
  Style { color: :numbered(16), background: wallpaper(family) }
}

pub fn face(household: Household) -> Str {
  if household.missed().is_empty() {
    ":)"
  } else if household.got().is_empty() {
    ":("
  } else {
    ":|"
  }
}

fn cells_of(room: [Square]) -> List<Cell> {
  var cells = List<Cell>()
  for square in room {
    (x, y) = corner(square)
    for row in 0..square_height {
      for column in 0..square_width { cells.push((x + column, y + row)) }
    }
  }

  cells
}

fn wall(cells: [Cell], x: Int, y: Int) -> Str {
  is_left = not cells.has((x - 1, y))
  is_right = not cells.has((x + 1, y))
  if not cells.has((x, y - 1)) {
    return if is_left { "╭" } else if is_right { "╮" } else { "─" }
  }

  if not cells.has((x, y + 1)) {
    return if is_left { "╰" } else if is_right { "╯" } else { "─" }
  }

  if is_left or is_right { return "│" }

  // These are the inside corners.
  if not cells.has((x - 1, y - 1)) { return "╯" }
  if not cells.has((x + 1, y - 1)) { return "╰" }
  if not cells.has((x - 1, y + 1)) { return "╮" }
  if not cells.has((x + 1, y + 1)) { return "╭" }
  " "
}

fn draw_walls(edit frame: Frame, room: [Square], style: Style) {
  cells = cells_of(room)
  for (x, y) in cells { frame.put(x, y, wall(cells, x, y), style) }
}

// This is how a refused room looks, and a stair that can't be built.
pub fn draw_crossed_out(edit frame: Frame, squares: [Square], style: Style) {
  draw_walls(edit frame, squares, style)
  for square in squares {
    (x, y) = corner(square)
    frame.put(x + 1, y, "><", style)
  }
}

pub fn draw_home(
  edit frame: Frame,
  room: [Square],
  doorstep: Square,
  household: Household,
  style: Style,
) {
  draw_walls(edit frame, room, style)

  hall = room.first_where(square => boot.is_beside(square, doorstep))
    else panic("a way out starts at a door")
  (hall_x, hall_y) = corner(hall)
  door_x = if doorstep < hall { hall_x } else { hall_x + square_width - 1 }
  frame.put(door_x, hall_y + 1, "█", Style { ..style, color: door_paint })

  cells = cells_of(room)
  var blank = cells.filter(((x, y)) => wall(cells, x, y) is "─" | " ")
  for square in room.filter(it => boot.feature(it).lets_in_light) {
    (x, y) = corner(square)
    frame.put(x + 1, y, "()", window)
    blank.retain(cell => cell != (x + 1, y) and cell != (x + 2, y))
  }

  inscribe(edit frame, edit blank, household.family.surname, Style { ..style, bold: true })
  inscribe(edit frame, edit blank, face(household), Style { ..style, bold: true })
}

// Writes as much of the text as fits in the longest stretch of blank cells, and uses that up.
fn inscribe(edit frame: Frame, edit blank: List<Cell>, text: Str, style: Style) {
  (x, y) = blank.max_by(cell => stretch(blank, cell)) else return
  length = stretch(blank, (x, y))
  shown = text.first_bytes(length)
  frame.put(x + (length - shown.size) / 2, y, shown, style)
  blank.retain(((column, row)) => row != y or not (x <= column < x + length))
}

fn stretch(blank: [Cell], start: Cell) -> Size {
  var length: Size = 0
  while blank.has((start.0 + length, start.1)) { length += 1 }
  length
}

// Draws the boot. Each thing in it has its own characters as well as its own color, so
// that the game can be played without color.
import extra/tui { Color, Frame, Style }
import ./boot { Feature, Square }
import ./comfort
import ./daylight
import ./layout { Layout }
import ./plan { Plan }

// In terminal cells. This size looks about square.
pub const square_width = 4
pub const square_height = 2

// Where the boot's first square is on the screen.
const left = 2
const top = 2

const leather = Style { color: :numbered(130), background: :numbered(94) }
const rubber = Style { color: :numbered(240) }
const grass = Style { color: :numbered(70) }
const brass: Color = :numbered(220)
const cotton: Color = :numbered(230)
const wood: Color = :numbered(180)
const footprint: Color = :numbered(120)

pub fn corner(square: Square) -> (Int, Int) {
  (left + boot.column_of(square) * square_width, top + boot.row_of(square) * square_height)
}

table feature_art(feature: Feature) -> [Str; 2] {
  :outside or :lining => ["    ", "    "]
  :eyelet             => ["▗▀▀▖", "▝▄▄▘"]
  :lace or :cuff      => [" \u{2572}\u{2571} ", " \u{2571}\u{2572} "]
  :toe_hole           => ["    ", "   →"]
}

// An opening still works behind a stair, so it shows through.
table stair_art(behind: Feature) -> [Str; 2] {
  :eyelet   => ["╟()╢", "╟──╢"]
  :toe_hole => ["╟──╢", "╟──→"]
  else      => ["╟──╢", "╟──╢"]
}

table held_stair_art(behind: Feature) -> [Str; 2] {
  :eyelet   => ["╠()╣", "╠══╣"]
  :toe_hole => ["╠══╣", "╠══→"]
  else      => ["╠══╣", "╠══╣"]
}

fn put_square(edit frame: Frame, square: Square, art: [Str], style: Style) {
  (x, y) = corner(square)
  for row, line in art { frame.put(x, y + row, line, style) }
}

table sunlit(light: daylight.Light) -> Color {
  0    => :rgb(0, 0, 0)
  1    => :rgb(30, 26, 24)
  2    => :rgb(54, 46, 34)
  3    => :rgb(100, 82, 36)
  else => :rgb(140, 118, 44)
}

// Draws everything but the rooms, with footprints along a route.
pub fn draw_boot(edit frame: Frame, layout: Layout, route: [Square]) {
  draw_leather(edit frame, layout.plan)
  light = daylight.in_squares(layout.plan)
  marked = layout.plan.paths()
  for square in 0..boot.square_count {
    feature = boot.feature(square)
    if not feature.is_inside { continue }
    (x, y) = corner(square)
    style = Style {
      color: if feature is :eyelet { brass } else { cotton },
      background: sunlit(light[square]),
    }

    put_square(edit frame, square, feature_art(feature), style)
    if layout.plan.stairs.has(square) {
      put_square(edit frame, square, stair_art(feature), Style {
        ..style,
        color: if feature is :eyelet { brass } else { wood },
      })
    } else if feature is :lining {
      if light[square] >= comfort.least_light {
        frame.put(x + 1, y, "·", Style { ..style, color: brass })
      }

      if marked.has(square) { frame.put(x, y + 1, "▁▁▁▁", Style { ..style, color: wood }) }
    }

    if route.has(square) {
      frame.put(x + 1, y + 1, "••", Style { ..style, color: footprint })
    }
  }
}

pub fn draw_held_stair(edit frame: Frame, square: Square, style: Style) {
  put_square(edit frame, square, held_stair_art(boot.feature(square)), style)
}

// What's refused doesn't shut the toe hole, so the arrow shows through it.
pub fn draw_arrow_through(edit frame: Frame, plan: Plan, held: [Square], style: Style) {
  for square in held.filter(it => boot.feature(it) is :toe_hole and plan.is_open(it)) {
    (x, y) = corner(square)
    frame.put(x + square_width - 1, y + 1, "→", style)
  }
}

// Paints a slightly larger patch behind each square, which leaves a rim once the squares are drawn.
fn draw_leather(edit frame: Frame, plan: Plan) {
  for square in 0..boot.square_count {
    if not boot.feature(square).is_inside { continue }
    (x, y) = corner(square)
    frame.put(x - 1, y - 1, "▒▒▒▒▒▒", leather)
    for row in 0..square_height { frame.put(x - 2, y + row, "▒▒▒▒▒▒▒▒", leather) }
  }

  for square in 0..boot.square_count {
    (x, y) = corner(square)
    match boot.feature(square) {
      :cuff => {
        arrows = if plan.is_open(square) { " ↑↑ " } else { "    " }
        frame.put(x, y - 1, arrows, Style { bold: true })
      }
      :toe_hole => for row in 0..square_height {
        frame.put(x + square_width, y + row, "  ", Style {})
      }
      :outside | :lining | :eyelet | :lace => {}
    }
  }

  sole = top + boot.rows * square_height
  width = boot.columns * square_width + 2 * left
  frame.put(0, sole, "█".repeat(width), rubber)
  frame.put(0, sole + 1, "▀".repeat(width - 2), rubber)
  frame.put(0, sole + 1, "█".repeat(14), rubber)
  frame.put(14, sole + 1, " ,,\\|/,.,, ", grass)
}

// The stairs that are on nobody's shortest way out.
import ./boot { Square, square_count }
import ./layout { Layout }

// For each square, whether any family's way out passes through it. A layout keeps only one way for
// each family, but this counts all that are equally short.
fn trodden_squares(layout: Layout) -> List<Bool> {
  outward = layout.plan.shortest_walks()
  var is_trodden = List.filled(square_count, false)
  for home, room in layout.plan.rooms {
    homeward = layout.plan.shortest_walks_to(room)
    climb = layout.ways_out[home].size
    for square in 0..square_count {
      // Both walks count the square itself.
      (back, on) = (homeward[square].size, outward[square].size)
      if back > 0 and on > 0 and back + on - 1 <= climb { is_trodden[square] = true }
    }
  }

  is_trodden
}

// Lists the spare stairs from the top left. Those that a way out crosses the top of come last, so
// that if some have to stay, it's the ones in use and not those of a longer way round.
fn stairs_in(layout: Layout) -> List<Square> {
  is_trodden = trodden_squares(layout)
  layout.plan.stairs.filter(stair => not is_trodden[stair]).sorted_by(stair => {
    above = Square.of(stair - boot.columns)
    (above is some(square) and is_trodden[square], stair)
  })
}

// Takes down every spare stair, unless someone would be shut in. That can happen because a way
// out may cross the top of a stair without passing through its square.
pub fn taken_down(layout: Layout) -> Layout {
  var cleared = copy layout
  for stair in stairs_in(layout) {
    cleared = cleared.without_stair(stair) catch _ { continue }
  }

  cleared
}

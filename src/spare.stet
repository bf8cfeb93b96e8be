// The stairs that are on nobody's shortest way out.
import ./boot { Square, square_count }
import ./layout { Layout }

// For each square, whether any family's way out passes through it. A layout keeps only one way for
// each family, but this counts all that are equally short.
fn trodden_squares(layout: Layout) -> List<Bool> {
  outward = layout.plan.shortest_walks()
  var is_trodden = List.filled(square_count, false)
  for home, room in layout.plan.rooms {
    homeward = layout.plan.shortest_walks_to(room)
    climb = layout.ways_out[home].size
    for square in 0..square_count {
      // Both walks count the square itself.
      (back, on) = (homeward[square].size, outward[square].size)
      if back > 0 and on > 0 and back + on - 1 <= climb { is_trodden[square] = true }
    }
  }

  is_trodden
}

pub fn stairs_in(layout: Layout) -> List<Square> {
  is_trodden = trodden_squares(layout)
  layout.plan.stairs.filter(stair => not is_trodden[stair])
}

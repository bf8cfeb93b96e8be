// Daylight comes in at the eyelets and the exits, and seeps along open squares.
import ./boot { Square, square_count }
import ./layout { Layout }
import ./maze { Maze }
import ./plan { Plan }

// A room that's built over an opening keeps all of its light.
const own_window = 5
const glimmer = 1

pub type Light = Int where 0 <= it <= own_window

// An opening has a light of 4, which fades by one for each square until it's just a glimmer. Rooms
// have 0 here, and so do pockets that they seal off.
pub fn in_squares(plan: Plan) -> List<Light> {
  claim result.size == square_count
  claim every route: [Square] {
    if plan.leads_outside(route) { result[route[0]] >= glimmer }
  }

  airways(plan).shortest_routes().map(beam => faded(beam.size))
}

fn faded(beam_length: Size) -> Light {
  if beam_length == 0 { 0 } else { max(own_window - beam_length, glimmer) }
}

fn airways(plan: Plan) -> Maze {
  // Light can come in wherever a family can walk out.
  claim every route: [Square] {
    if plan.leads_outside(route) { result.leads_to_goal(route) }
  }

  Maze {
    is_goal: List.filled_by(
      square_count,
      square => boot.feature(square).lets_in_light and plan.is_open(square),
    ),
    steps: List.filled_by(square_count, square => if plan.is_open(square) {
      boot.around(square)
    } else {
      []
    }),
  }
}

// A room with no window is as light as the lightest square that touches it.
pub fn in_rooms(layout: Layout) -> List<Light> {
  claim result.size == layout.plan.rooms.size
  claim every light in result { light > 0 }

  squares = in_squares(layout.plan)

  // Light follows each family's way out back to its doorstep.
  prove every route in layout.ways_out { squares[route[0]] > 0 }
  layout.plan.rooms.map(room => in_room(squares, room))
}

fn in_room(squares: [Light], room: [Square]) -> Light {
  require squares.size == square_count
  claim every square in room {
    every near: Square {
      if boot.touches(square, near) { result >= squares[near] }
    }
  }

  if room.any(square => boot.feature(square).lets_in_light) { return own_window }
  var lightest: Light = 0
  for near in 0..square_count {
    invariant every square in room {
      every seen in 0..near {
        if boot.touches(square, seen) { lightest >= squares[seen] }
      }
    }

    if room.any(square => boot.touches(square, near)) { lightest = max(lightest, squares[near]) }
  }

  lightest
}

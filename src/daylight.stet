// Daylight comes in at the eyelets and the exits, and seeps along open squares.
import ./boot { Square, square_count }
import ./layout { Layout }
import ./maze { Maze }
import ./plan { Plan }

// A room that's built over an opening keeps all of its light.
const own_window = 5
const glimmer = 1

pub type Light = Int where 0 <= it <= own_window

// A line of open squares that ends at an eyelet or an exit.
spec fn is_beam(plan: Plan, beam: [Square]) -> Bool {
  beam.size > 0
    and boot.feature(beam[beam.size - 1]).lets_in_light
    and plan.is_open(beam[beam.size - 1])
    and every i in 1..beam.size {
      plan.is_open(beam[i - 1]) and boot.touches(beam[i - 1], beam[i])
    }
}

// The specs spell the README's numbers out, so that they don't follow a slip in the constants.
spec fn brightness(beam: [Square]) -> Int { max(5 - beam.size, 1) }

spec fn falls_on(plan: Plan, beam: [Square], room: [Square]) -> Bool {
  is_beam(plan, beam) and any square in room { boot.touches(square, beam[0]) }
}

// A room has 5 if it's over an opening, and otherwise the light of the brightest beam that it gets.
pub spec fn is_light_of(plan: Plan, room: [Square], light: Int) -> Bool {
  if any square in room { boot.feature(square).lets_in_light } { return light == 5 }
  (any beam: [Square] { falls_on(plan, beam, room) and brightness(beam) == light })
    and every beam: [Square] {
      if falls_on(plan, beam, room) { brightness(beam) <= light }
    }
}

// Each square has the light of the brightest beam that reaches it, or 0 if there's none.
spec fn is_light_map(plan: Plan, squares: [Light]) -> Bool {
  squares.size == square_count
    and (every square, light in squares {
      light == 0 or any beam: [Square] {
        is_beam(plan, beam) and beam[0] == square and brightness(beam) == light
      }
    })
    and every beam: [Square] {
      if is_beam(plan, beam) { brightness(beam) <= squares[beam[0]] }
    }
}

// An opening has a light of 4, which fades by one for each square until it's just a glimmer. Rooms
// have 0 here, and so do pockets that they seal off.
pub fn in_squares(plan: Plan) -> List<Light> {
  claim result.size == square_count
  claim is_light_map(plan, result)
  claim every route: [Square] {
    if plan.leads_outside(route) { result[route[0]] >= glimmer }
  }

  airways(plan).shortest_routes().map(beam => faded(beam.size))
}

fn faded(beam_length: Size) -> Light {
  if beam_length == 0 { 0 } else { max(own_window - beam_length, glimmer) }
}

fn airways(plan: Plan) -> Maze {
  claim every beam: [Square] { result.leads_to_goal(beam) == is_beam(plan, beam) }

  // Light can come in wherever a family can walk out.
  claim every route: [Square] {
    if plan.leads_outside(route) { result.leads_to_goal(route) }
  }

  Maze {
    is_goal: List.filled_by(
      square_count,
      square => boot.feature(square).lets_in_light and plan.is_open(square),
    ),
    steps: List.filled_by(square_count, square => if plan.is_open(square) {
      boot.around(square)
    } else {
      []
    }),
  }
}

// A room with no window is as light as the lightest square that touches it.
pub fn in_rooms(layout: Layout) -> List<Light> {
  claim result.size == layout.plan.rooms.size
  claim every light in result { light > 0 }
  claim every i, room in layout.plan.rooms { is_light_of(layout.plan, room, result[i]) }

  squares = in_squares(layout.plan)

  // Light follows each family's way out back to its doorstep.
  prove every route in layout.ways_out { squares[route[0]] > 0 }
  layout.plan.rooms.map(room => in_room(squares, room))
}

fn in_room(squares: [Light], room: [Square]) -> Light {
  require squares.size == square_count
  claim every plan: Plan {
    if is_light_map(plan, squares) and result > 0 { is_light_of(plan, room, result) }
  }

  claim every square in room {
    every near: Square {
      if boot.touches(square, near) { result >= squares[near] }
    }
  }

  if room.any(square => boot.feature(square).lets_in_light) { return own_window }
  var lightest: Light = 0
  for near in 0..square_count {
    invariant every square in room {
      every seen in 0..near {
        if boot.touches(square, seen) { lightest >= squares[seen] }
      }
    }

    invariant lightest == 0 or any seen in 0..near {
      squares[seen] == lightest and any square in room { boot.touches(square, seen) }
    }

    if room.any(square => boot.touches(square, near)) { lightest = max(lightest, squares[near]) }
  }

  lightest
}

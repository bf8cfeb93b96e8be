// The page that explains the game.
import extra/tui { Frame }
import ./comfort {
  least_light, longest_climb, most_noise, points_per_home, points_per_square, points_per_wish,
}
import ./game { removal_supply }
import ./layout { stair_supply }
import ./panels { bold, plain }

const introduction = """
  A giant has lost a boot, and eleven families would like to live in it.
  Give each one a room, and leave everyone a way out past their neighbors.
  """

const sections: List<(Text, Text)> = [
  (
    "Way out",
    """
      Families leave by the cuff ↑↑ or the hole in the toe →, from a door
      in a side wall. They walk on the sole and on roofs (▁▁ marks a
      path), and climb laces and your {stair_supply} stairs. Nobody jumps.
      """,
  ),
  (
    "Light",
    """
      A room over an eyelet or an exit has 5, and keeps it all. A room
      next to an open one has 4, and it fades by the square, down to 1.
      Those who want light need {least_light}, so build next to a golden square (·).
      """,
  ),
  (
    "Noise",
    """
      Each room or stair that touches a home adds 1, and a loud family (!)
      adds 2. Those who want quiet can bear {most_noise}.
      """,
  ),
  ("Climb", "The squares on the shortest way out. A short one is {longest_climb} or less."),
  (
    "Score",
    "{points_per_home} a home, {points_per_square} a square, and {points_per_wish} for each wish that's met at the end.",
  ),
  (
    "Changes",
    """
      m picks each home in turn, then each stair, and M goes the other way.
      Escape or u goes back. Place a picked home like a new room, and Enter
      moves it, for one of your {removal_supply} removals. Enter takes down a picked stair
      and t every spare stair: one that no shortest way out passes through
      or stands on top of. They go back to your supply, and use no removal.
      No change takes a turn or may shut anyone in, and each can be undone.
      """,
  ),
  (
    "Keys",
    """
      arrows, hjkl move    r turn the room    x send them away     u undo
      1, 2, 3      choose  f find it a place  m pick the next      q quit
      Enter, Space build   s stair or room    M pick the previous  t tidy
      """,
  ),
]

pub fn draw(edit frame: Frame) {
  frame.put(1, 0, "Eleven Families, One Boot", bold)
  for row, line in introduction.lines() { frame.put(1, 1 + row, line, plain) }
  var y = 4
  for (heading, text) in sections {
    frame.put(1, y, heading, bold)
    for line in text.lines() {
      frame.put(11, y, line, plain)
      y += 1
    }
  }
}

import ./comfort { Comfort }
import ./sketches { built }

fn drawn(rows: Str, family: Family) -> List<Text> {
  layout = built(0, rows)
  var frame = Frame.new((80, 24))
  household = Household { family, home: Comfort { squares: 3, light: 5, noise: 2, climb: 1 } }
  draw_home(edit frame, layout.plan.rooms[0], layout.ways_out[0][0], household, Style {})
  frame.text().lines().filter(line => not line.is_blank()).map(line => "{line.trim()}")
}

test "a home has walls, a door, a name and a face" {
  expect drawn("aa.^\n.aa|", :darner) == [
    "╭Darner╮",
    "╰───╮  █",
    "│  ╰───╮",
    "╰──:|──╯",
  ]
}

test "a narrow home shows its window and the start of its name" {
  expect drawn("...^.a\n...|#a\n...|.a", :aglet) == ["╭Ag╮", "█:)│", "│()│", "│  │", "│  │", "╰──╯"]
}

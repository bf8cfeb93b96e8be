import ./comfort { Comfort }
import ./model { bare_boot }
import ./scenes { Scene, face_of, roster_row, spots_inside, surname }
import ./sketches { built }

fn drawn(rows: Str, family: Family) -> List<Text> {
  layout = built(0, rows)
  var frame = Frame.new((80, 24))
  household = Household { family, home: Comfort { squares: 3, light: 5, noise: 2, climb: 1 } }
  draw_home(edit frame, layout.plan.rooms[0], layout.ways_out[0][0], household, Style {})
  frame.text().lines().filter(line => not line.is_blank()).map(line => "{line.trim()}")
}

test "a home has walls, a door, a name and a face" {
  expect drawn("aa.^\n.aa|", :darner) == [
    "╭Darner╮",
    "╰───╮  █",
    "│  ╰───╮",
    "╰──:|──╯",
  ]
}

test "a narrow home shows its window and the start of its name" {
  expect drawn("...^.a\n...|#a\n...|.a", :aglet) == ["╭Ag╮", "█:)│", "│()│", "│  │", "│  │", "╰──╯"]
}

// The spots of a family's home. There are none if it has no home, or something is held over it.
fn visible_home(scene: Scene, family: Family) -> List<Int> {
  shown = scene.shown()
  spots = spots_inside().filter(at => shown.things[at] == :home(family))
  if not scene.shows_boot() or spots.any(at => scene.hides(at)) { [] } else { spots }
}

test "every family has a color of its own" {
  expect Family.all.all(a => Family.all.count(b => wallpaper(a) == wallpaper(b)) == 1)
}

test "each home is drawn where it is, with its family's color, name and face, and its windows" {
  for scene in scenes.of_game(each(scenes.games)) {
    shown = scene.shown()
    for turn, family in shown.order {
      spots = visible_home(scene, family)
      if spots.is_empty() { continue }
      listed = scene.cells[roster_row(turn)][55].style
      for at in spots {
        expect scene.held.has(at) or scene.style(at).background == listed.background
        expect scene.art(at)[0].contains("()") == (bare_boot[at] is 'o' | '^' | '>')
      }

      // Reading along each row of the room, since a word can run from one spot to the next.
      writing = [0, 1].map(row => spots.map(at => scene.art(at)[row]).join("")).join("")
      expect writing.contains(surname(family)[..2]) and writing.contains(face_of(shown, family))
    }
  }
}

test "each home has one door, which opens on its shortest way out" {
  for scene in scenes.of_game(each(scenes.games)) {
    shown = scene.shown()
    walks = shown.distances(true)
    for family in shown.order {
      spots = visible_home(scene, family)
      if spots.is_empty() { continue }
      doorsteps = spots.filter(at => scene.art(at)[1].starts_with("█")).map(at => at - 1)
        + spots.filter(at => scene.art(at)[1].ends_with("█")).map(at => at + 1)
      expect doorsteps.size == 1
      expect shown.comfort(family)?.climb == some(walks[doorsteps[0]])
      expect not scene.held.has(spots[0]) or scene.art(doorsteps[0])[1].contains("••")
    }
  }
}

test "just what's held or picked is highlighted, and what's held is crossed out just if refused" {
  for scene in scenes.of_game(each(scenes.games)) {
    if not scene.shows_boot() { continue }
    for at in spots_inside() {
      is_held = scene.held.has(at)
      expect scene.style(at).reverse == is_held
      if is_held and (scene.picks_stair() or scene.offers_stair()) {
        expect scene.art(at)[0] == if bare_boot[at] == 'o' { "╠()╣" } else { "╠══╣" }
        continue
      }

      expect scene.art(at)[0].contains("><") == (is_held and scene.offered is none)
      expect not scene.art(at)[0].contains("╠")
    }
  }
}

test "all of a refused room is red, and none of an allowed one" {
  for scene in scenes.of_game(each(scenes.games)) {
    for at in spots_inside().filter(it => scene.held.has(it)) {
      expect scene.styles(at).count(style => style.color == :numbered(160))
        == if scene.offered is none { 8 } else { 0 }
    }
  }
}

test "all of what's held can be seen, wherever on the grid it's carried" {
  for scene in scenes.of_tour(each(scenes.tour_keys)) {
    for at in scene.held {
      expect scene.style(at).reverse
      if scene.offered is none {
        expect scene.art(at)[0].contains("><")
        expect scene.styles(at).all(style => style.color == :numbered(160))
      }
    }
  }
}

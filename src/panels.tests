import ./family { Family }
import ./model { Model }
import ./scenes { Scene, roster_row, surname }

fn words(text: Str) -> List<Text> { text.words().map(word => "{word}") }

test "the title has the stairs, the score and the removals so far, and not what's only held" {
  script = each(scenes.games)
  for scene in scenes.of_game(script) {
    left = scene.built.stairs_left()
    expect words(scene.text(0, from: 33))
      == words("Stairs {left} {"╫".repeat(left)} Score {scene.built.score()} Game {script.seed}")
    if scene.built.is_over() { continue }
    expect scene.text(1, from: 33).trim() == "Removals {scene.built.removals_left}"
  }
}

// What a family's line should say under light, noise and climb, six columns apiece.
fn measures(shown: Model, family: Family) -> Text {
  wanted = model.wishes(family)
  home = shown.comfort(family)
    else return Wish.all.map(wish => if wanted.has(wish) { "    ? " } else { "      " }).join("")
  got = shown.got(family)
  [(Wish.light, home.light), (Wish.quiet, home.noise), (Wish.short_climb, home.climb)]
    .map(((wish, amount)) => {
      mark = if got.has(wish) { "✓" } else if wanted.has(wish) { "✗" } else { " " }
      "{amount}".pad_start(5) + mark
    })
    .join("")
}

test "the list of families shows how everyone would fare after building what's held" {
  for scene in scenes.of_game(each(scenes.games)) {
    if not scene.shows_boot() { continue }
    expect scene.text(9, from: 63) == "light noise climb"
    expect scene.text(10, from: 55) == "wanted    ≥3    ≤1    ≤4 "
    shown = scene.shown()
    for turn, family in shown.order {
      pointer = if turn == scene.featured_turn() { ">" } else { " " }
      name = surname(family) + if model.loud.has(family) { "!" } else { "" }
      is_gone = turn < scene.built.turn and shown.comfort(family) is none
      rest: Text = if is_gone { "   sent away      " } else { measures(shown, family) }
      expect scene.text(roster_row(turn), from: 53) == "{pointer} {name.pad_end(7)}{rest}"
    }
  }
}

test "good news is green, and bad news is red" {
  for scene in scenes.of_game(each(scenes.games)) {
    for cell in scene.cells.flat_map(row => row) {
      if cell.glyph == '✓' { expect cell.style.color is :green }
      if cell.glyph == '✗' { expect cell.style.color is :red }
    }

    if scene.built.is_over() { continue }
    expect (scene.cells[22][1].style.color is :red) == (scene.offered is none)
  }
}

test "whatever has the terminal's own background has one of its own colors, to suit any theme" {
  for scene in scenes.of_game(each(scenes.games)) {
    for y, row in scene.cells {
      for x, cell in row {
        is_scenery = y is 20 | 21 and x < 52  // The sole and the grass tell the player nothing.
        if cell.style.background is :usual and not is_scenery {
          expect cell.style.color is not (:numbered(_) | :rgb(_, _, _))
        }
      }
    }
  }
}

table asked_for(wish: Wish) -> Str {
  :light       => "light"
  :quiet       => "quiet"
  :short_climb => "a short climb"
}

// The card's columns and rows on the screen.
fn card_cells() -> List<(Int, Int)> { List.filled_by(47 * 7, i => (33 + i % 47, 2 + i / 47)) }

fn shows_whole_card(scene: Scene) -> Bool {
  not scene.built.is_over() and not card_cells().any(((x, y)) => scene.holds_over(x, y))
}

test "what's held over the card leaves the rest of it as it was" {
  tour = scenes.of_tour(each(scenes.tour_keys))
  before = tour[1]
  expect shows_whole_card(before) and not tour.all(scene => shows_whole_card(scene))
  for scene in tour[1..] {
    for (x, y) in card_cells() {
      expect scene.holds_over(x, y) or scene.cells[y][x] == before.cells[y][x]
    }
  }
}

test "the card says who has come, what they want and whether they're loud" {
  for scene in scenes.of_game(each(scenes.games)) {
    if not shows_whole_card(scene) { continue }
    family = scene.featured()
    wishes = model.wishes(family).map(wish => asked_for(wish)).join(" and ")
    expect scene.text(2, from: 33).trim() == "The {surname(family)}s  want {wishes}"
    expect scene.text(3).contains("Loud!") == model.loud.has(family)
  }
}

// The spots that a small picture on the card would cover, if its corner were at spot 0.
fn pictured(scene: Scene, choice: Int, paint: Str) -> List<Int> {
  var spots = List<Int>()
  for row in 0..4 {
    for column in 0..4 {
      x = 40 + 14 * choice + 2 * column
      if scene.text(5 + row, x, x + 2) == paint { spots.push(row * model.width + column) }
    }
  }

  spots
}

// The four ways to rotate these cells, each as spots that are counted from its first.
fn rotations(upright: [(Int, Int)]) -> List<List<Int>> {
  var cells = copy upright, found = List<List<Int>>()
  for _ in 0..4 {
    cells = cells.map(((column, row)) => (-row, column))
    spots = cells.map(((column, row)) => row * model.width + column).sorted()
    found.push(spots.map(at => at - spots[0]))
  }

  found
}

test "the card shows the three shapes, and marks the one that's held, the way that it's turned" {
  for scene in scenes.of_game(each(scenes.games)) {
    if not shows_whole_card(scene) { continue }
    for choice in 0..3 {
      is_held = scene.holds_room() and scene.held.size == 3 + choice
      spots = pictured(scene, choice, if is_held { "██" } else { "▒▒" })
      expect spots.size == 3 + choice and scene.text(5).contains("[{choice + 1}]") == is_held
      offered = scene.app.game.arrivals[scene.featured_turn()].shapes[choice]
      expect rotations(offered.cells).has(spots.map(at => at - spots[0]))
      if is_held {
        expect spots.map(at => at - spots[0] + scene.held[0]) == scene.held
      }
    }
  }
}

const needs_path = "They'd have no way out. A side wall needs a path, a lace or a stair beside it."
const on_old_roof = "They'd have no way out. That path is on their old roof, which would be gone."

// The spots in the boot that are right beside a side wall of what's held.
fn beside_walls(scene: Scene) -> List<Int> {
  scenes.spots_inside()
    .filter(at => not scene.held.has(at) and (scene.held.has(at - 1) or scene.held.has(at + 1)))
}

fn old_roof_beside_walls(scene: Scene) -> List<Int> {
  beside_walls(scene).filter(at => scene.built.things[at + model.width] == :home(scene.featured()))
}

fn shows_path(scene: Scene, at: Int) -> Bool { scene.art(at)[1] == "▁▁▁▁" }

// Every message that would be a true reason to refuse what's held.
fn true_refusals(scene: Scene) -> List<Text> {
  if scene.picks_stair() {
    tried = scene.built.with_any(:nothing_built, scene.held)
    first = tried.order.first_where(family => tried.is_shut_in(family)) else return []
    return ["That would shut the {surname(first)}s in."]
  }

  built = scene.built.without_home(scene.featured())
  var reasons = List<Text>()
  for at in scene.held {
    if model.bare_boot[at] == ' ' { reasons.push("That would poke through the leather.") }
    match built.things[at] {
      :home(family) => reasons.push("The {surname(family)}s already live there.")
      :stair => reasons.push("There's a stair in the way.")
      :nothing_built => {}
    }
  }

  if scene.holds_stair() {
    if built.is_air(scene.held[0]) and model.bare_boot[scene.held[0]] is '|' | '^' {
      reasons.push("There's already a lace to climb there.")
    }

    if built.stairs_left() == 0 {
      reasons.push("There are no stairs left. Press s to go back to the room.")
    }
  } else if reasons.is_empty() {
    tried = built.with_any(:home(scene.featured()), scene.held)
    for family in built.order {
      if not tried.is_shut_in(family) { continue }
      reasons.push(
        if family != scene.featured() {
          "That would shut the {surname(family)}s in."
        } else if scene.held.any(at => tried.can_stand(at - 1) or tried.can_stand(at + 1)) {
          "They'd have no way out. They could step out, but not reach the cuff or toe."
        } else if old_roof_beside_walls(scene).any(at => shows_path(scene, at)) {
          on_old_roof
        } else {
          needs_path
        }
      )
    }
  }

  reasons
}

fn true_forecast(before: Model, after: Model) -> Text {
  var losses = List<Text>(), gains = List<Text>()
  for family in before.order[..before.turn] {
    (had, has) = (before.got(family), after.got(family))
    for wish in had.filter(it => not has.has(it)) {
      losses.push(" The {surname(family)}s would lose their {asked_for(wish).trim_prefix("a ")}.")
    }

    for wish in has.filter(it => not had.has(it)) {
      gains.push(" The {surname(family)}s would get {asked_for(wish)}.")
    }
  }

  change = after.score() - before.score()
  var line: Text = if after.stairs_left() < before.stairs_left() {
    "A stair fits here"
  } else if after.stairs_left() > before.stairs_left() {
    "Take this stair down"
  } else {
    "It fits"
  }

  line.add(if change > 0 { ": +{change}." } else if change < 0 { ": {change}." } else { "." })
  effects = losses + gains
  if effects.size > 0 { line.add(effects[0]) }
  if effects.size > 1 { line.add(" (And {effects.size - 1} more.)") }
  line
}

fn has_no_place(scene: Scene) -> Bool {
  built = scene.built.without_home(scene.featured())
  for offsets in rotations(scene.held.map(at => (at % model.width, at / model.width))) {
    for first in scenes.spots_inside() {
      spots = offsets.map(offset => first + offset)
      if spots.all(at => 0 <= at < model.bare_boot.size)
          and built.with_home(scene.featured(), spots) is not none {
        return false
      }
    }
  }

  true
}

test "the message under the boot is true, and each kind of message turns up" {
  set_time_limit(120s)
  var messages = Set<Text>()
  for scene in scenes.of_all_games() {
    if scene.built.is_over() { continue }
    message = scene.text(22).trim()
    messages.add(message)
    if message.contains("fits nowhere") {
      expect has_no_place(scene)
      is_newcomer = scene.picked is none
      expect message.contains("add a stair") == (is_newcomer and scene.built.stairs_left() > 0)
      expect message.contains(" m ") == (is_newcomer and not scene.built.picks().is_empty())
      expect message.contains(" x") == is_newcomer and message.ends_with(".")
    } else if scene.offered == some(scene.built) {
      expect message == "The {surname(scene.featured())}s live here now."
    } else if scene.offered is some(next) {
      expect message == true_forecast(scene.built, next)
    } else {
      expect true_refusals(scene).has(message)
    }
  }

  kinds = [
    "the leather",
    "live there",
    "in the way",
    "a lace to climb",
    "no stairs left",
    "A side wall needs",
    "could step out",
    "would shut",
    "add a stair",
    "Try another, m to pick",
    "would lose",
    "would get",
    " more.)",
    ": -",
    "live here now",
    "Take this stair down",
    "go back with Escape",
  ]
  expect kinds.filter(kind => not messages.any(message => message.contains(kind))) == []
}

test "no refusal asks for something that's drawn beside a side wall, wherever a home is carried" {
  set_time_limit(120s)

  // The roofs are a path to the cuff, a ledge that leads nowhere, and a path with an eyelet on it.
  openings: List<List<Text>> = [["rlkkkkk"], [""], ["slllllllj", "1rrrhhk"]]
  tours = openings.flat_map(
    opening => [0, 1, 2, 3].flat_map(rotation => scenes.of_moving_tour(opening, rotation))
  )
  var roofs_met = Set<Text>()
  for scene in tours + scenes.of_all_games() {
    message = scene.text(22).trim()
    if message != needs_path and message != on_old_roof { continue }
    drawn = beside_walls(scene).map(at => scene.art(at)[1]).join("")
    expect (message == on_old_roof) == ["▁", "\u{2571}", "╟"].any(mark => drawn.contains(mark))
    expect true_refusals(scene).has(message)
    roofs_met.extend(old_roof_beside_walls(scene).map(at => scene.art(at)[1]))
  }

  expect roofs_met.has_all(Set.of(["▁▁▁▁", "    ", "▝▄▄▘"]))
}

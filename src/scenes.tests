// Plays games by their keys, and records each screen beside what the model says is going on. The
// tests of the drawing code check the one against the other.
import random
import extra/tui { Frame, Style }
import ./app { App }
import ./family { Family }
import ./model { Model, Pick, spot, unreachable, width }
import ./screens { TestTerminal }

pub data Cell { glyph: Char, style: Style }

pub data Scene {
  cells: List<List<Cell>>,
  app: App,
  built: Model,
  picked: Pick?,
  // The spots of what's being held or of a picked stair, which are none once the game is over.
  held: List<Int>,
  // How things would be after Space, or none if that's refused.
  offered: Model?,
}

// The game that the picture and the list of families are meant to show.
pub fn Scene.shown(self) -> Model { @offered else @built }

pub fn Scene.shows_boot(self) -> Bool { not @built.is_over() or @app.is_admiring }
pub fn Scene.picks_stair(self) -> Bool { @picked is some(:stair(_)) }
pub fn Scene.holds_stair(self) -> Bool { @picked is none and @app.move_kind() is :placing_stair }
pub fn Scene.holds_room(self) -> Bool { not @picks_stair() and not @holds_stair() }
pub fn Scene.offers_room(self) -> Bool { @offered is not none and @holds_room() }
pub fn Scene.offers_stair(self) -> Bool { @offered is not none and @holds_stair() }

// The turn of the family that the card is meant to show.
pub fn Scene.featured_turn(self) -> Int {
  @built.order.find_where(family => @picked == some(Pick.home(family))) else @built.turn
}

pub fn Scene.featured(self) -> Family { @built.order[@featured_turn()] }

// Whether a spot is covered by a refused room, or by a stair that's held or picked.
pub fn Scene.hides(self, at: Int) -> Bool { @held.has(at) and not @offers_room() }

pub fn Scene.text(self, row: Int, from: Int = 0, to: Int = 80) -> Text {
  @cells[row][from..to].map(cell => "{cell.glyph}").join("")
}

// A spot takes up four columns and two rows of the screen.
fn corner(at: Int) -> (Int, Int) { (at % width * 4 - 2, at / width * 2) }

pub fn Scene.holds_over(self, column: Int, row: Int) -> Bool {
  @held.map(at => corner(at)).any(((x, y)) => x <= column < x + 4 and y <= row < y + 2)
}

pub fn Scene.art(self, at: Int) -> [Text; 2] {
  (x, y) = corner(at)
  [@text(y, x, x + 4), @text(y + 1, x, x + 4)]
}

pub fn Scene.styles(self, at: Int) -> List<Style> {
  (x, y) = corner(at)
  [y, y + 1].flat_map(row => @cells[row][x..x + 4].map(cell => cell.style))
}

// No door, window or writing is ever in a spot's top left corner.
pub fn Scene.style(self, at: Int) -> Style { @styles(at)[0] }

// The screen's row for the family that arrives in this turn, in the list of families.
pub fn roster_row(turn: Int) -> Int { 11 + turn }

pub fn surname(family: Family) -> Text { family.name[..1].upper_ascii() + family.name[1..] }

pub fn face_of(shown: Model, family: Family) -> Str {
  if shown.missed(family).is_empty() {
    ":)"
  } else if shown.got(family).is_empty() {
    ":("
  } else {
    ":|"
  }
}

pub fn spots_inside() -> List<Int> {
  List.filled_by(108, square => spot(square)).filter(at => model.bare_boot[at] != ' ')
}

fn cells_of(frame: Frame) -> List<List<Cell>> {
  frame.runs().map(runs => {
    var row =
      runs.flat_map(run => run.text.char_list().map(glyph => Cell { glyph, style: run.style }))
    row.grow_to(80, Cell { glyph: ' ', style: Style {} })
    row
  })
}

type Player {
  terminal: TestTerminal,
  built: Model,
  picked: Pick? = none,
  past: List<Model> = [],
  seen: List<Scene> = [],
}

fn Player.new(seed: u32) -> Player {
  terminal = TestTerminal.new(seed)
  built = Model.new(terminal.app.game.arrivals.map(arrival => arrival.family))
  var player = Player { terminal, built }
  player.press("")
  player
}

fn Player.scene(self) -> read Scene { @seen[@seen.size - 1] }

// A key that changes the game or what's picked has to come by itself, for the model to follow it.
fn Player.press(edit self, keys: Str) {
  @follow(keys)
  @terminal.press(keys)
  expect @terminal.app.game.turn == @built.turn

  var scene = Scene {
    cells: cells_of(@terminal.frame),
    app: @terminal.app,
    built: @built,
    picked: @picked,
    held: [],
    offered: none,
  }

  if not @built.is_over() {
    scene.held = if @picked is some(:stair(at)) {
      [at]
    } else {
      scene.app.held_squares().map(square => spot(square))
    }

    scene.offered = match @picked {
      some(:stair(at)) => @built.without_stair(at)
      some(:home(family)) => @built.with_home_moved(family, scene.held)
      none if scene.holds_stair() => @built.with_stair(scene.held[0])
      none => @built.with_room(scene.held)
    }
  }

  @seen.push(scene)
}

fn Player.follow(edit self, key: Str) {
  if key is "m" | "M" {
    // The newcomers are just past the end.
    order = @built.picks()
    at = order.find_where(pick => some(pick) == @picked) else order.size
    @picked = order.get((at + if key == "m" { 1 } else { -1 }).floor_mod(order.size + 1))
  } else if key == " " and @scene().offered is some(next) {
    if next != @built { @advance_to(next) }
    @picked = none
  } else if @picked is not none {
    if key is "u" | "\x1b" { @picked = none }
  } else if key == "u" and @past.pop() is some(earlier) {
    @built = earlier
  } else if key == "x" {
    @advance_to(@built.without_newcomers())
  } else if key == "t" and @built.without_spare_stairs() != @built {
    @advance_to(@built.without_spare_stairs())
  }
}

fn Player.advance_to(edit self, take next: Model) { @past.push(replace(edit @built, next)) }

fn Player.play_opening(edit self, opening: [Text]) {
  for keys in opening {
    @press(keys)
    @press(" ")
  }
}

// Carries what's held all over the grid, row by row, from the bottom left.
fn Player.tour(edit self) {
  for row in 0..9 {
    for _ in 0..11 {
      @press(if row % 2 == 0 { "l" } else { "h" })
    }

    @press("k")
  }
}

// Picks keys that move what's held, but don't change the game.
fn fiddle(edit rng: random.Rng) -> Text {
  across = ["h", "l"][rng.below(2)].repeat(rng.below(5))
  down = ["j", "k"][rng.below(2)].repeat(rng.below(4))
  ["1", "2", "3", "r", "s", "s", ""][rng.below(7)] + across + down + ["", "f"][rng.below(2)]
}

fn random_keys(edit rng: random.Rng, scene: Scene) -> Text {
  if scene.app.hand.fits_nowhere {
    return if scene.app.hand.choice == 0 { "x" } else { "1f" }
  }

  match rng.below(60) {
    0 => "x"
    1..=2 => "u"
    3..=5 => " "
    6..=30 if scene.offers_room() => " "
    6..=15 if scene.offers_stair() => " "
    else => fiddle(edit rng)
  }
}

fn random_keys_with_picking(edit rng: random.Rng, scene: Scene) -> Text {
  match rng.below(16) {
    0 => "m"
    1 => "M"
    2 if scene.picked is not none => "\x1b"
    else => random_keys(edit rng, scene)
  }
}

// A game's opening and its next keys are played by hand, and the rest at random.
pub data Script {
  seed: u32,
  // Space is pressed after each of these runs of keys.
  opening: List<Text> = [],
  // These follow the opening, just as they're written.
  next_keys: List<Text> = [],
  picks_at_random: Bool = false,
}

// Random play seldom fits in more than six families, so this houses all eleven.
const full_house: List<Text> = [
  "sllllllj", "srhhkkkkkk", "rhhhjj", "llljjj", "hhhhkkkkk", "rllljjj", "llllljjj", "hhhkkkk",
  "llljj", "rhhhhhhhhkkk", "3rjjjj", "kkkkkk",
]

// A stair gives the Hoopers a short climb, and the Welts then take that and their light. Stairs go
// on the toe hole and on an eyelet too, and a seventh is tried.
const shortcut: List<Text> = ["slllllllj", "1lk", "slljj", "l", "1rrhk", "shhhk", "h", "h", "h"]

// Every stair is used up, and then large rooms are built until one fits nowhere.
const no_stairs_left: List<Text> = [
  "skkkkkkkk", "l", "l", "ll", "l", "j", "3f", "3f", "3f", "3f", "3f",
]

// Five stairs join the two exits, and the Hoopers then build over one of them.
const covered_cuff: List<Text> = ["slllj", "k", "k", "k", "k", "1rrkkkk"]
const covered_toe: List<Text> = ["slllj", "k", "k", "k", "k", "1rrrlllllllljjjj"]

pub const games: List<Script> = [
  Script { seed: 1, opening: full_house },
  Script { seed: 1, opening: shortcut },
  Script { seed: 1, opening: no_stairs_left },
  Script { seed: 1, opening: covered_cuff },
  Script { seed: 1, opening: covered_toe },
  Script { seed: 2 },
  Script { seed: 3 },
  Script { seed: 4 },
  Script { seed: 5 },
  Script { seed: 6 },
  Script {
    seed: 1,
    opening: full_house[..11],
    next_keys: ["m", "3f", "x", "s", "m", "3f", "m", "3f", "m", "f"],
    picks_at_random: true,
  },
  Script { seed: 1, opening: shortcut, next_keys: List.filled(9, "M"), picks_at_random: true },
  Script {
    seed: 1,
    opening: covered_cuff,
    next_keys: ["m", "j", "hhjjjjjj", "f", " ", "m", "2f", " ", "m", "3f", " ", "m"],
    picks_at_random: true,
  },
  Script { seed: 7, next_keys: ["x", "f", " ", "m"], picks_at_random: true },
  Script {
    seed: 1,
    opening: shortcut,
    next_keys: ["m", "t", "u", "t", "t", "u", "s", "t"],
    picks_at_random: true,
  },
]

// Plays a game to its final score, and then looks at the boot.
pub fn of_game(script: Script) -> List<Scene> {
  var player = Player(script.seed), rng = random.stream(script.seed, 2)
  player.play_opening(script.opening)
  for keys in script.next_keys { player.press(keys) }
  while not player.built.is_over() {
    player.press(
      if script.picks_at_random {
        random_keys_with_picking(edit rng, player.scene())
      } else {
        random_keys(edit rng, player.scene())
      }
    )
  }

  player.press("\t")
  player.seen
}

pub fn of_all_games() -> List<Scene> { games.flat_map(script => of_game(script)) }

// The keys that take up each of the three rooms, and a stair.
pub const tour_keys: List<Text> = ["1", "2", "3", "s"]

// Takes something up with a key, and carries it all over the grid.
pub fn of_tour(key: Str) -> List<Scene> {
  var player = Player(1)
  player.press(key)
  player.tour()
  player.seen
}

pub fn of_all_games_and_tours() -> List<Scene> {
  of_all_games() + tour_keys.flat_map(key => of_tour(key))
}

// Builds the Hoopers' home after these keys, picks it, rotates it and carries it all over the grid.
pub fn of_moving_tour(opening: [Text], rotation: Size) -> List<Scene> {
  var player = Player(1)
  player.play_opening(opening)
  player.press("m")
  player.press("r".repeat(rotation) + "h".repeat(11) + "j".repeat(8))
  player.tour()
  player.seen
}

test "the games reach the scenes in which a slip would show" {
  set_time_limit(120s)
  scenes = of_all_games()
  expect scenes.any(
    scene => scene.built.order.all(family => scene.built.comfort(family) is not none)
  )

  // These are a ledge that leads to no exit, and a pocket that gets no light.
  expect scenes.any(scene => {
    (shown, walks) = (scene.shown(), scene.shown().distances(true))
    spots_inside().any(at => shown.can_stand(at) and walks[at] == unreachable)
  })

  expect scenes.any(scene => {
    (shown, light) = (scene.shown(), scene.shown().daylight())
    spots_inside().any(at => shown.is_air(at) and light[at] == 0)
  })

  // The removals run out, and a home is picked whose family came after one that was sent away.
  expect scenes.any(scene => scene.built.removals_left == 0 and scene.picked is not none)
  expect scenes.any(
    scene => scene.picked is some(:home(_))
      and scene.built.order[..scene.featured_turn()].any(
        family => scene.built.comfort(family) is none
      )
  )

  // A held stair changes somebody's noise, and another changes somebody's climb.
  stairs = scenes.filter(scene => scene.offers_stair())
  expect stairs.any(
    scene => scene.built.order.any(
      family => scene.built.comfort(family)?.noise != scene.shown().comfort(family)?.noise
    )
  )
  expect stairs.any(
    scene => scene.built.order.any(
      family => scene.built.comfort(family)?.climb != scene.shown().comfort(family)?.climb
    )
  )
}

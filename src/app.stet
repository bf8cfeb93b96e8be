// What the player is holding, and what they can do with it. This knows nothing of the screen.
import ./boot
import ./game { Game }
import ./layout { Layout, Refusal, blames_rightly, has_place_for_stair, is_legal }
import ./plan { Room }
import ./shape { Shape }

pub type Choice = Int where 0 <= it < 3

pub type App {
  pub readonly game: Game,
  // The newcomer's three shapes, as the player has turned them.
  pub readonly shapes: [Shape; 3],
  pub readonly choice: Choice = 0,
  pub readonly is_holding_stair: Bool = false,
  pub readonly is_reading_help: Bool = false,
  // Whether a finished game shows the boot in place of the score.
  pub readonly is_admiring: Bool = false,
  // Whether the player has just looked for a place for this shape, and there was none.
  pub readonly fits_nowhere: Bool = false,
  // Whether the player has asked to quit, and has yet to say if they meant it.
  pub readonly is_asking_to_leave: Bool = false,
  // The top left corner of what's being held.
  column: Int = 0,
  row: Int = boot.rows - 1,
  past: List<Game> = [],
}
  // Nothing but a move or an undo changes the game, or what there is to undo.
  claim every method except [build, send_away, undo, advance_to, switch_to] {
    identical(@game, old @game) and identical(@past, old @past)
  }

// What would come of building what's being held.
pub type Prospect = allowed(Game) | refused(Refusal)

pub fn App.new(seed: u32) -> App {
  game = Game.new(seed)
  var app = App { shapes: game.newcomer().shapes, game }
  app.settle()
  app
}

fn App.held_shape(self) -> Shape {
  if @is_holding_stair { shape.one_square } else { @shapes[@choice] }
}

pub fn App.held_squares(self) -> Room { @held_shape().at(@column, @row) }

// Follows every change to what's held, or to the game.
fn App.settle(edit self) {
  @fits_nowhere = false
  held = @held_shape()
  @column = @column.clamp(0, boot.columns - held.width)
  @row = @row.clamp(0, boot.rows - held.height)
}

pub fn App.move_by(edit self, columns: Int, rows: Int) {
  @column += columns
  @row += rows
  @settle()
}

pub fn App.choose(edit self, choice: Choice) {
  @choice = choice
  @is_holding_stair = false
  @settle()
}

pub fn App.turn(edit self) {
  if @is_holding_stair { return }
  @shapes[@choice] = @shapes[@choice].turned()
  @settle()
}

pub fn App.toggle_stair(edit self) {
  @is_holding_stair = not @is_holding_stair
  @settle()
}

// Moves the chosen shape to the next place where it's allowed, in reading order, and turns it each
// time that it has been all through the boot.
pub fn App.find_place(edit self) {
  @choose(@choice)
  var trial = copy @shapes[@choice], first: Int = boot.square_at(@column, @row) + 1
  for _ in 0..=4 {
    if first_place(@game.layout, trial, first) is some((column, row)) {
      (@column, @row) = (column, row)
      @shapes[@choice] = trial
      return
    }

    trial = trial.turned()
    first = 0
  }

  @fits_nowhere = true
}

fn first_place(layout: Layout, trial: Shape, first: Int) -> (Int, Int)? {
  for square in first..boot.square_count {
    (column, row) = (boot.column_of(square), boot.row_of(square))
    if column + trial.width > boot.columns or row + trial.height > boot.rows { continue }
    _ = layout.with_room(trial.at(column, row)) catch _ { continue }
    return (column, row)
  }

  none
}

pub fn App.prospect(self) -> Prospect {
  require not @game.is_over()

  // What's offered is just what's held, and it's only refused if the rules forbid it.
  spec plan = @game.layout.plan
  spec held = @held_squares()
  claim (result is :allowed(_))
    == if @is_holding_stair {
      has_place_for_stair(plan, held[0])
    } else {
      is_legal(plan.with_room(held))
    }

  claim match result {
    :allowed(next) if @is_holding_stair => next.has_added_stair(@game, held[0])
    :allowed(next) => next.has_housed(@game, held)
    :refused(reason) => @is_holding_stair or blames_rightly(plan, held, reason)
  }

  var next = copy @game
  squares = @held_squares()
  if @is_holding_stair {
    next.build_stair(squares[0]) catch refusal { return :refused(refusal) }
  } else {
    next.move_in(squares) catch refusal { return :refused(refusal) }
  }

  :allowed(next)
}

// A refusal needs no report, since the screen shows it before the key is pressed.
pub fn App.build(edit self) {
  claim match (old self).prospect() {
    :allowed(next) => identical(@game, next) and @remembers(old self)
    :refused(_) => identical(self, old self)
  }

  if @prospect() is :allowed(next) { @advance_to(next) }
}

pub fn App.send_away(edit self) {
  claim @game.has_sent_away(old @game)
  claim @remembers(old self)

  var next = copy @game
  next.send_away()
  @advance_to(next)
}

// Whether this is one move on from `before`, as far as undo is concerned.
spec fn App.remembers(self, before: App) -> Bool { identical(@past, before.past + [before.game]) }

pub fn App.undo(edit self) {
  claim if (old @past).is_empty() { identical(self, old self) } else { (old self).remembers(self) }

  if @past.pop() is some(earlier) { @switch_to(earlier) }
}

pub fn App.toggle_help(edit self) { @is_reading_help = not @is_reading_help }
pub fn App.toggle_admiring(edit self) { @is_admiring = not @is_admiring }

pub fn App.has_game_to_lose(self) -> Bool { not @game.is_over() and not @past.is_empty() }

pub fn App.ask_to_leave(edit self) {
  claim identical(self, App { ..old self, is_asking_to_leave: true })

  @is_asking_to_leave = true
}

pub fn App.stay(edit self) {
  claim identical(self, App { ..old self, is_asking_to_leave: false })

  @is_asking_to_leave = false
}

pub fn App.next_game(self) -> App { App.new(@game.seed +% 1) }

fn App.advance_to(edit self, take next: Game) {
  @past.push(@game)
  @switch_to(next)
}

fn App.switch_to(edit self, take game: Game) {
  if game.turn != @game.turn and not game.is_over() {
    @shapes = game.newcomer().shapes
    @choose(0)
  }

  @game = game
  @is_admiring = false
  @settle()
}

// A game as it's being played: the move in hand, what can be undone, and which page is open. This
// knows nothing of the keys or the screen.
import ./boot { Square }
import ./family { Family }
import ./game { Game }
import ./hand { Choice, Hand, MoveKind }
import ./layout {
  Layout, Refusal, blames_first_shut_in, blames_rightly, has_place_for_stair, is_legal,
  lets_everyone_out,
}
import ./plan { Room }

pub type App {
  pub readonly game: Game,
  pub readonly hand: Hand,
  pub readonly is_reading_help: Bool = false,
  // Whether a finished game shows the boot in place of the score.
  pub readonly is_admiring: Bool = false,
  // Whether the player has asked to quit, and has yet to say if they meant it.
  pub readonly is_asking_to_leave: Bool = false,
  // What the player was holding for the newcomers, while something is picked.
  set_aside: Hand? = none,
  past: List<Game> = [],
}
  claim @hand.move_kind.is_pick() == (@set_aside is not none)
  claim if @hand.move_kind.is_pick() { can_pick(@game, @hand.move_kind) }
  claim if @set_aside is some(earlier) { not earlier.move_kind.is_pick() }

  // What's held for a picked home is one of its own family's three shapes.
  claim if @hand.move_kind is :moving_home(room_index) {
    every arrival in @game.arrivals {
      if @game.residents.get(room_index) == some(arrival.family) {
        identical(@hand.offered, arrival.shapes)
      }
    }
  }

  // Nothing but a move or an undo changes the game, or what there is to undo.
  claim every method except [make_move, send_away, tidy, undo, advance_to, switch_to] {
    identical(@game, old @game) and identical(@past, old @past)
  }

  // Nor does anything else that's done while picking disturb what was held for the newcomers.
  claim every method except [make_move, send_away, undo, advance_to, switch_to] {
    if (old self).is_picking() { identical(@newcomers_hand(), (old self).newcomers_hand()) }
  }

// What would come of building what's being held, or of changing what's picked.
pub type Prospect = allowed(Game) | refused(Refusal) | already_home

pub fn App.new(seed: u32) -> App {
  game = Game.new(seed)
  App { hand: Hand.new(game.newcomer().shapes), game }
}

pub fn App.move_kind(self) -> MoveKind { @hand.move_kind }
pub fn App.is_picking(self) -> Bool { @hand.move_kind.is_pick() }
pub fn App.held_squares(self) -> List<Square> { @hand.squares() }

spec fn App.newcomers_hand(self) -> Hand { @set_aside else @hand }

// The turn of the family on the card, which is the picked home's or else the newcomers'.
pub fn App.featured_turn(self) -> Size {
  if @move_kind() is :moving_home(room_index) { @game.turn_of(room_index) } else { @game.turn }
}

pub fn App.featured_family(self) -> Family { @game.arrivals[@featured_turn()].family }

pub fn App.move_by(edit self, columns: Int, rows: Int) { @hand.move_by(columns, rows) }
pub fn App.choose(edit self, choice: Choice) { @hand.choose(choice) }
pub fn App.rotate(edit self) { @hand.rotate() }

pub fn App.toggle_stair(edit self) {
  require not @is_picking()

  @hand.toggle_stair()
}

pub fn App.find_place(edit self) {
  move_kind = @move_kind()
  @hand.find_place(room => is_allowed(@game.layout, move_kind, room))
}

fn is_allowed(layout: Layout, move_kind: MoveKind, room: Room) -> Bool {
  if move_kind is :moving_home(room_index) {
    _ = layout.with_room_moved(room_index, room) catch _ { return false }
  } else {
    _ = layout.with_room(room) catch _ { return false }
  }

  true
}

// The three removals are spelled out, so that this doesn't follow a slip in the supply.
spec fn can_pick(game: Game, pick: MoveKind) -> Bool {
  not game.is_over() and match pick {
    :placing_room | :placing_stair => false
    :moving_home(room_index) => room_index < game.residents.size and game.removals < 3
    :taking_down_stair(square) => game.layout.plan.stairs.has(square)
  }
}

// All that can be picked, in the order that m goes through it.
fn picks(game: Game) -> List<MoveKind> {
  claim every pick in result { can_pick(game, pick) }

  if game.is_over() { return [] }
  movable = if game.removals_left() > 0 { game.residents.size } else { 0 }
  List.filled_by(movable, room_index => MoveKind.moving_home(room_index))
    + game.layout.plan.stairs.sorted().map(square => MoveKind.taking_down_stair(square))
}

pub fn App.has_anything_to_pick(self) -> Bool { not picks(@game).is_empty() }

pub fn App.pick_next(edit self) {
  claim identical(@newcomers_hand(), (old self).newcomers_hand())

  @pick(following(picks(@game), @move_kind()))
}

pub fn App.pick_previous(edit self) {
  claim identical(@newcomers_hand(), (old self).newcomers_hand())

  @pick(following(picks(@game).reversed(), @move_kind()))
}

// None stands for the newcomers, who come before the first pick and after the last.
fn following(order: [MoveKind], current: MoveKind) -> MoveKind? {
  if not current.is_pick() { return order.first() }
  at = order.find(current) else panic("what's picked can be picked")
  order.get(at + 1)
}

fn App.pick(edit self, wanted: MoveKind?) {
  proved require if wanted is some(pick) { can_pick(@game, pick) }
  claim if wanted is some(pick) { @move_kind() == pick } else { not @is_picking() }
  claim identical(@newcomers_hand(), (old self).newcomers_hand())

  @drop_pick()
  picked = match wanted {
    some(:moving_home(room_index)) => Hand.over_home(
      @game.arrivals[@game.turn_of(room_index)].shapes,
      room_index,
      @game.layout.plan.rooms[room_index],
    )
    some(:taking_down_stair(square)) => @hand.over_stair(square)
    else => return
  }

  @set_aside = replace(edit @hand, picked)
}

// Goes back to the newcomers.
pub fn App.drop_pick(edit self) {
  claim @is_back_from(old self)

  if @set_aside.take() is some(earlier) { @hand = earlier }
}

// Whether this is `before` back with the newcomers, and nothing else changed.
spec fn App.is_back_from(self, before: App) -> Bool {
  identical(self, App { ..before, hand: before.newcomers_hand(), set_aside: none })
}

pub fn App.prospect(self) -> Prospect {
  require not @game.is_over()

  // What's offered is just what's held or picked, and it's only refused if the rules forbid it.
  spec plan = @game.layout.plan
  spec held = @held_squares()
  claim if @move_kind() is :placing_room {
    wanted = plan.with_room(held)
    match result {
      :allowed(next) => is_legal(wanted) and next.has_housed(@game, held)
      :refused(reason) => not is_legal(wanted) and blames_rightly(wanted, plan.rooms.size, reason)
      :already_home => false
    }
  }

  claim if @move_kind() is :placing_stair {
    match result {
      :allowed(next) => has_place_for_stair(plan, held[0]) and next.has_added_stair(@game, held[0])
      :refused(_) => not has_place_for_stair(plan, held[0])
      :already_home => false
    }
  }

  claim if @move_kind() is :moving_home(room_index) {
    wanted = plan.with_room_moved(room_index, held)
    match result {
      :allowed(next) => held != plan.rooms[room_index]
        and is_legal(wanted)
        and next.has_moved_home(@game, room_index, held)
      :refused(reason) => not is_legal(wanted) and blames_rightly(wanted, room_index, reason)
      :already_home => held == plan.rooms[room_index]
    }
  }

  claim if @move_kind() is :taking_down_stair(square) {
    wanted = plan.without_stair(square)
    match result {
      :allowed(next) => lets_everyone_out(wanted) and next.has_taken_down_stair(@game, square)
      :refused(reason) => blames_first_shut_in(wanted, reason)
      :already_home => false
    }
  }

  var next = copy @game
  squares = @held_squares()
  match @move_kind() {
    :placing_room => next.move_in(squares)
    :placing_stair => next.build_stair(squares[0])
    :moving_home(room_index) if squares == next.layout.plan.rooms[room_index] =>
      return :already_home
    :moving_home(room_index) => next.move_home(room_index, squares)
    :taking_down_stair(square) => next.take_down_stair(square)
  } catch refusal {
    return :refused(refusal)
  }

  :allowed(next)
}

// Does what the prospect offers. A refusal needs no report, since the screen shows it before the
// key is pressed.
pub fn App.make_move(edit self) {
  claim match (old self).prospect() {
    :allowed(next) => identical(@game, next) and @remembers(old self) and not @is_picking()
    :refused(_) => identical(self, old self)
    :already_home => @is_back_from(old self)
  }

  match @prospect() {
    :allowed(next) => @advance_to(next)
    :refused(_) => {}
    :already_home => @drop_pick()
  }
}

pub fn App.send_away(edit self) {
  claim @game.has_sent_away(old @game)
  claim @remembers(old self)

  var next = copy @game
  next.send_away()
  @advance_to(next)
}

pub fn App.tidy(edit self) {
  require not @is_picking(), not @game.is_over()
  claim @game.has_tidied(old @game)
  claim if @game.layout.stairs_left() > (old @game).layout.stairs_left() {
    @remembers(old self)
  } else {
    identical(self, old self)
  }

  var next = copy @game
  next.tidy()
  if next.layout.plan != @game.layout.plan { @advance_to(next) }
}

// Whether this is one move on from `before`, as far as undo is concerned.
spec fn App.remembers(self, before: App) -> Bool { identical(@past, before.past + [before.game]) }

pub fn App.undo(edit self) {
  claim if (old @past).is_empty() { identical(self, old self) } else { (old self).remembers(self) }

  if @past.pop() is some(earlier) { @switch_to(earlier) }
}

pub fn App.toggle_help(edit self) { @is_reading_help = not @is_reading_help }
pub fn App.toggle_admiring(edit self) { @is_admiring = not @is_admiring }

pub fn App.has_game_to_lose(self) -> Bool { not @game.is_over() and not @past.is_empty() }

pub fn App.ask_to_leave(edit self) {
  claim identical(self, App { ..old self, is_asking_to_leave: true })

  @is_asking_to_leave = true
}

pub fn App.stay(edit self) {
  claim identical(self, App { ..old self, is_asking_to_leave: false })

  @is_asking_to_leave = false
}

pub fn App.next_game(self) -> App { App.new(@game.seed +% 1) }

fn App.advance_to(edit self, take next: Game) {
  @past.push(@game)
  @switch_to(next)
}

fn App.switch_to(edit self, take game: Game) {
  @drop_pick()
  if game.turn != @game.turn and not game.is_over() { @hand.offer(game.newcomer().shapes) }
  @game = game
  @is_admiring = false
  @hand.settle()
}

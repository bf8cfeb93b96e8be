import ./model { Model, bare_boot, unreachable }
import ./scenes { Scene, spots_inside }

// The open spots whose art can be seen.
fn visible_air(scene: Scene) -> List<Int> {
  if not scene.shows_boot() { return [] }
  shown = scene.shown()
  spots_inside().filter(at => shown.is_air(at) and not scene.hides(at))
}

fn footprints(scene: Scene) -> List<Int> {
  visible_air(scene).filter(at => scene.art(at)[1].contains("••"))
}

test "each open square shows what's there, whether it has enough light and whether it leads out" {
  for scene in scenes.of_game(each(scenes.games)) {
    shown = scene.shown()
    (walks, light, trodden) = (shown.distances(true), shown.daylight(), footprints(scene))
    for at in visible_air(scene) {
      var expected: [Text; 2] = match bare_boot[at] {
        'o' if shown.things[at] is :stair => ["╟()╢", "╟──╢"]
        '>' if shown.things[at] is :stair => ["╟──╢", "╟──→"]
        _ if shown.things[at] is :stair => ["╟──╢", "╟──╢"]
        'o' => ["▗▀▀▖", "▝▄▄▘"]
        '|' | '^' => [" \u{2572}\u{2571} ", " \u{2571}\u{2572} "]
        '>' => ["    ", "   →"]
        else => [
          if light[at] >= 3 { " ·  " } else { "    " },
          if walks[at] == unreachable { "    " } else { "▁▁▁▁" },
        ]
      }

      if trodden.has(at) {
        floor = expected[1].char_list()
        expected[1] = "{floor[0]}••{floor[3]}"
      }

      expect scene.art(at) == expected
    }
  }
}

// What there is on a spot, or over it.
fn situation(scene: Scene, at: Int) -> Text {
  if scene.held.has(at) {
    if scene.picks_stair() { return "picked stair" }
    verdict = if scene.offered is none { "refused" } else { "allowed" }
    return "{verdict} {if scene.holds_stair() { "stair" } else { "room" }}"
  }

  match scene.built.things[at] {
    :nothing_built => "nothing"
    :stair => "stair"
    :home(_) if scene.built.is_over() => "home at the end"
    :home(_) => "home"
  }
}

test "an exit has its arrow exactly when no room covers it" {
  set_time_limit(120s)
  seen = scenes.of_all_games_and_tours()
  var met = Set<Text>(), wrong = Set<Text>()
  for (mark, arrow, x, y) in [(u8('^'), "↑↑", 15, 1), (u8('>'), "→", 49, 19)] {
    exit = bare_boot.find(mark) else panic("the boot has both exits")
    for scene in seen {
      if not scene.shows_boot() { continue }
      label = "{arrow} {situation(scene, exit)}"
      has_arrow = scene.text(y, x, x + arrow.char_count()) == arrow
      met.add(label)
      if has_arrow != scene.shown().is_air(exit) { wrong.add(label) }
    }
  }

  expect wrong.keys() == []

  // The toe is seen in all nine situations, and the cuff in six, since no stair can go there.
  expect met.size == 9 + 6
}

test "an eyelet can always be seen, unless what's held over it is refused" {
  set_time_limit(120s)
  seen = scenes.of_all_games_and_tours()
  var met = Set<Text>(), hidden = Set<Text>()
  for scene in seen {
    if not scene.shows_boot() { continue }
    for at in spots_inside().filter(it => bare_boot[it] == 'o') {
      top = scene.art(at)[0]
      is_seen = top == "▗▀▀▖" or top.contains("()")
      met.add(situation(scene, at))
      if not is_seen { hidden.add(situation(scene, at)) }
    }
  }

  expect hidden.keys().sorted() == ["refused room", "refused stair"]
  expect met.size == 9
}

test "a square is more golden than another just when it has more light" {
  var shades = Set<(Int, Int)>()
  for scene in scenes.of_game(each(scenes.games)) {
    light = scene.shown().daylight()
    for at in visible_air(scene) {
      :rgb(red, green, _) = scene.style(at).background else panic("the square has no shade")
      shades.add((light[at], Int(red) + green))
    }
  }

  for (light, gold) in shades {
    expect shades.all(other => (other.0 - light).sign() == (other.1 - gold).sign())
  }
}

test "the footprints are the held room's shortest way out, and nobody else's" {
  for scene in scenes.of_game(each(scenes.games)) {
    if not scene.offers_room() {
      expect footprints(scene).is_empty()
      continue
    }

    shown = scene.shown()
    walks = shown.distances(true)
    trail = footprints(scene).sorted_by(at => -walks[at])
    expect shown.comfort(scene.featured())?.climb == some(trail.size)
    expect scene.held.any(at => (at - trail[0]).abs() == 1)
    for i, at in trail {
      expect walks[at] == trail.size - i
      expect i == 0 or shown.is_joined(trail[i - 1], at)
    }
  }
}

test "without color, squares only look alike if the same things are in them" {
  set_time_limit(120s)
  var meanings = Map<[Text; 2], (u8, Bool)>()
  for scene in scenes.of_all_games() {
    trodden = footprints(scene)
    for at in visible_air(scene).filter(it => not trodden.has(it)) {
      // The cuff is a lace, with arrows above it.
      feature: u8 = if bare_boot[at] == '^' { '|' } else { bare_boot[at] }
      meaning = (feature, scene.shown().things[at] is :stair)
      expect meanings.get_or_insert(scene.art(at), meaning) == meaning
    }
  }

  // That's lining, eyelets and the toe hole, each with a stair and without, and laces.
  expect Set.of(meanings.values()).size == 7
}

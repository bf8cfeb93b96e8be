import ./model
import ./scenes
import ./screens { key_line_after, missing_after, screen_after }

test "all of the help fits above the keys, on a screen of 80 by 24" {
  var frame = Frame.new((80, 23))
  draw(edit frame)
  for (_, text) in sections {
    for line in text.lines() { expect frame.text().contains(line) }
  }
}

const color_words: List<Text> = [
  "gold", "golden", "yellow", "brass", "red", "green", "blue", "brown", "gray", "black", "white",
  "bright", "dark", "color", "colored",
]

// The mark that a text gives in parentheses.
fn mark_in(text: Str) -> Str? {
  rest = try text.cut('(').1
  rest.cut(')').0
}

test "wherever the help names a color, it gives a mark that shows without color" {
  lines = introduction.lines() + sections.flat_map(((_, text)) => text.lines())
  naming = lines.filter(
    line => line.words().any(word => color_words.has(word.trim_suffix(",").trim_suffix(".")))
  )
  expect naming.filter(line => mark_in(line) is none) == []
}

test "every home that's next to the help's mark for light has enough of it" {
  set_time_limit(120s)
  (_, advice) =
    sections.first_where(((heading, _)) => heading == "Light") else panic("the help covers light")
  mark = mark_in(advice) else panic("the advice on light has no mark")
  var homes_met = 0
  for scene in scenes.of_all_games() {
    if not scene.shows_boot() { continue }
    shown = scene.shown()
    for at in scenes.spots_inside().filter(it => scene.art(it).any(row => row.contains(mark))) {
      for near in [at - 1, at + 1, at - model.width, at + model.width] {
        :home(family) = shown.things[near] else continue
        expect shown.comfort(family) is some(home) and home.light >= 3
        homes_met += 1
      }
    }
  }

  expect homes_met > 0
}

test "? shows the rules, and no key builds behind them" {
  screen = screen_after("?")
  expect screen.contains("Nobody jumps.") and screen.contains("send them away")
  expect screen_after("?xlu" + each("?", " ", "\r")) == screen_after("")
}

test "the help opens over the finished boot, where Tab, n and u do nothing" {
  admiring = " {"x".repeat(10)}\t"
  expect missing_after(admiring, ["↑↑", "Score 11", "Tab see the score"]) == []
  keys = each("", "\t", "n", "u", "\tnu")
  expect screen_after("{admiring}?{keys}") == screen_after("?")
  expect screen_after("{admiring}?{keys}\r") == screen_after(admiring)
}

test "the help explains t, and leaves the bottom line to its key" {
  spare = [
    "t every spare stair: one that no shortest way out passes through",
    "or stands on top of.",
  ]
  expect missing_after("?", spare) == [] and screen_after("?").contains("t tidy")
  expect key_line_after("?") == "Enter play"
}

test "the rules on the screen have the README's numbers" {
  expect screen_after("?").contains(
    each(
      "your 6 stairs",
      "your 3 removals",
      "an exit has 5",
      "an open one has 4",
      "down to 1",
      "want light need 3",
      "a home adds 1",
      "adds 2. Those who want quiet can bear 1.",
      "A short one is 4 or less.",
      "5 a home, 2 a square, and 5 for each wish",
    )
  )
}

import ./model
import ./scenes

test "all of the help fits above the keys, on a screen of 80 by 24" {
  var frame = Frame.new((80, 23))
  draw(edit frame)
  for (_, text) in sections {
    for line in text.lines() { expect frame.text().contains(line) }
  }
}

const color_words: List<Text> = [
  "gold", "golden", "yellow", "brass", "red", "green", "blue", "brown", "gray", "black", "white",
  "bright", "dark", "color", "colored",
]

// The mark that a text gives in parentheses.
fn mark_in(text: Str) -> Str? {
  rest = try text.cut('(').1
  rest.cut(')').0
}

test "wherever the help names a color, it gives a mark that shows without color" {
  lines = introduction.lines() + sections.flat_map(((_, text)) => text.lines())
  naming = lines.filter(
    line => line.words().any(word => color_words.has(word.trim_suffix(",").trim_suffix(".")))
  )
  expect naming.filter(line => mark_in(line) is none) == []
}

test "every home that's next to the help's mark for light has enough of it" {
  set_time_limit(120s)
  (_, advice) =
    sections.first_where(((heading, _)) => heading == "Light") else panic("the help covers light")
  mark = mark_in(advice) else panic("the advice on light has no mark")
  var homes_met = 0
  for scene in scenes.games.flat_map(script => scenes.of_game(script)) {
    if not scene.shows_boot() { continue }
    shown = scene.shown()
    for at in scenes.spots_inside().filter(it => scene.art(it).any(row => row.contains(mark))) {
      for near in [at - 1, at + 1, at - model.width, at + model.width] {
        :home(family) = shown.things[near] else continue
        expect shown.comfort(family) is some(home) and home.light >= 3
        homes_met += 1
      }
    }
  }

  expect homes_met > 0
}

test "all of the help fits above the keys, on a screen of 80 by 24" {
  var frame = Frame.new((80, 23))
  draw(edit frame)
  for (_, text) in sections {
    for line in text.lines() { expect frame.text().contains(line) }
  }
}

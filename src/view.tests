test "the boot has eyelets, laces and two ways out" {
  var session = ui.Session.new((80, 24))
  screen = session.render((edit provider) => with ui.View = edit provider { show() }).text()
  expect screen.count("▗▀▀▖") == 4 and screen.contains("\u{2572}\u{2571}")
  expect screen.contains("↑↑") and screen.contains("→")
}

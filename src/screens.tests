// Lets a test press keys and read the screen. A space among the keys is the Space key.
import extra/term_ui as ui
import extra/tui { Frame }
import ./app { App }
import ./view

// A game on a terminal, with the help closed. `frame` is what the terminal now shows.
pub data TestTerminal { app: App, session: ui.Session, frame: Frame }

pub fn TestTerminal.new(seed: u32 = 1, size: (Int, Int) = (80, 24)) -> TestTerminal {
  var terminal = TestTerminal {
    app: App.new(seed),
    session: ui.Session.new(size),
    frame: Frame.new(size),
  }

  terminal.render()
  terminal
}

fn TestTerminal.render(edit self) {
  @frame = @session.render((edit provider) => with ui.View = edit provider { view.show(edit @app) })
}

pub fn TestTerminal.press(edit self, keys: Str) {
  @session.send_keys(keys, uses_alt: false)
  @render()
}

pub fn TestTerminal.press_key(edit self, key: tui.Key, mods: tui.Mods) {
  @session.send_event(:key(key, mods))
  @render()
}

pub fn TestTerminal.resize(edit self, size: (Int, Int)) {
  @session.resize(size)
  @render()
}

pub fn TestTerminal.screen(self) -> Text { @frame.text() }
pub fn TestTerminal.has_quit(self) -> Bool { @session.has_quit() }

// Game 1, on a terminal of 80 by 24.
pub fn terminal_after(keys: Str) -> TestTerminal {
  var terminal = TestTerminal.new()
  terminal.press(keys)
  terminal
}

pub fn screen_after(keys: Str) -> Text { terminal_after(keys).screen() }
pub fn quits_after(keys: Str) -> Bool { terminal_after(keys).has_quit() }
pub fn message_after(keys: Str) -> Text { screen_after(keys).lines()[22].trim() }
pub fn key_line_after(keys: Str) -> Text { screen_after(keys).lines()[23].trim() }

// Those of the texts that aren't on the screen after these keys.
pub fn missing_after(keys: Str, texts: [Str]) -> List<Text> {
  screen = screen_after(keys)
  texts.filter(text => not screen.contains(text)).map(text => "{text}")
}

// Builds five stairs, and holds the Hoopers' room over the cuff.
pub const over_cuff = "slllj k k k k 1rrkkkk"

// Builds large rooms wherever f finds a place, until it says that one fits nowhere.
pub const until_crowded: Text = "3f ".repeat(10) + "f"

// The bottom line, while q is asking.
pub const question = " Leave this game? It isn't saved.  y leave  any other key stay"

const key_runs: List<Text> = [
  "f ", "2f ", "3f ", "s ", " ", "xxx", "r", "u", "n", "\t", "?", "hhhh", "jjj", "kkk", "llll",
  "m", "M", "mf ", "M ", "\x1b", "t",
]

// Turns a generated number into a short run of keys.
pub fn key_run(choice: u8) -> Text { key_runs[choice % key_runs.size] }

pub fn key_runs_for(choices: [u8]) -> Text { choices.map(choice => key_run(choice)).join("") }

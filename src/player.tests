// Plays whole games for tests, by pressing keys and looking at the screen.
import extra/term_ui as ui
import extra/tui { Frame }
import ./app { App }
import ./puzzle { Level, Puzzle }
import ./view

// A generated day for each level.
pub fn day_at(level: Level) -> Puzzle { Puzzle.generate(level, 5) }

const keys: List<Text> = [
  " ", " ", "\x1b[A", "\x1b[A", "\x1b[C", "\x1b[D", "a", "b", "c", "d", "e", "x", "\r", "\ry",
  "\ry", "h", "h\ry", "?", "\x1b", "\x1b", "s", "3", "s12345\r", "h\r", "\x1b[B", "u", "p",
]

// Turns a generated number into something that a player might type.
pub fn typing(choice: u8) -> Text { keys[choice % keys.size] }

pub data Player { app: App, session: ui.Session = ui.Session.new((80, 24)) }

pub fn Player.press(edit self, typed: Str) -> Frame {
  @session.send_keys(typed, uses_alt: false)
  edit state = @app
  @session.render((edit provider) => with ui.View = edit provider { view.show(edit state) })
}

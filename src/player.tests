// Plays whole games for tests, by pressing keys and looking at the screen.
import extra/term_ui as ui
import extra/tui { Frame }
import ./app { App }
import ./cast { Guest }
import ./game { Game }
import ./keys { down, escape, right, typing, up }
import ./puzzle { Allowance, DayNumber, Level, Puzzle }
import ./samples { goggles_day }
import ./view
import ./words

pub data Player { app: App, session: ui.Session = ui.Session.new((80, 24)) }

pub fn Player.new(take puzzle: Puzzle, in_pencil: Bool = false) -> Player {
  Player { app: :playing(Game(puzzle, in_pencil)) }
}

// Starts a generated day, and leaves her at check-in.
pub fn start_day(
  level: Level,
  number: DayNumber,
  allowance: Allowance? = none,
  in_pencil: Bool = false,
) -> Player {
  Player(Puzzle.generate(level, number).with_allowance(allowance), in_pencil)
}

// Starts a generated day, and hears all of it.
pub fn hear_day(
  level: Level,
  number: DayNumber,
  allowance: Allowance? = none,
  in_pencil: Bool = false,
) -> Player {
  var player = start_day(level, number, allowance, in_pencil)
  _ = player.press(" ".repeat(level.meetings))
  player
}

// Types these keys on the sample day.
pub fn sample_frame(typed: Str, size: (Int, Int) = (80, 24)) -> Frame {
  var player = Player(goggles_day())
  player.session.resize(size)
  player.press(typed)
}

pub fn sample_screen(typed: Str) -> Text { sample_frame(typed).text() }

pub fn Player.game(self) -> edit Game {
  match edit @app {
    :playing(current) => current
    :welcome(_) => panic("she's at the welcome screen")
  }
}

pub fn Player.press(edit self, typed: Str) -> Frame {
  // A session ignores keys once it has quit, which would cut a random game short.
  if @session.has_quit() { self = Player { app: @app } }
  @session.send_keys(typed, uses_alt: false)
  edit state = @app
  @session.render((edit provider) => with ui.View = edit provider { view.show(edit state) })
}

pub fn Player.screen(edit self, typed: Str = "") -> Text { @press(typed).text() }

// Hears the whole day, and types each choice that doesn't end it. Leaves her on the ledger.
pub fn Player.play_to_the_evening(edit self, choices: [u8]) {
  _ = @press(" ".repeat(@game().knowledge().level.meetings))
  for choice in choices {
    before = @app
    _ = @press(typing(choice))
    if @game().mode is :finished(_, _) { self = Player { app: before } }
  }

  _ = @press(escape)
}

// Moves the cursor to this cell by the arrows, and types there.
pub fn Player.at(edit self, title: Str, guest: Guest, typed: Str = "") -> Text {
  heard = @game().knowledge().heard
  moment =
    heard.find_where(scene => words.setting(scene.place).title == title) else panic("no {title}")
  across = (Int(guest) - Int(@game().guest)).floor_mod(Guest.all.size)
  @screen(up.repeat(heard.size) + down.repeat(moment) + right.repeat(across) + typed)
}

// Returns the scene and the guest that the cursor is on.
pub fn Player.cursor(self) -> Text {
  "{words.setting(@game().knowledge().heard[@game().moment].place).title} {@game().guest.first_name}"
}

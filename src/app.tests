// Whole games, played by pressing keys at random on generated days.
import extra/term_ui as ui
import ./day { Story }
import ./view

const keys: List<Text> = [
  " ", " ", "\x1b[A", "\x1b[A", "\x1b[C", "\x1b[D", "a", "b", "c", "d", "e", "x", "\r", "\ry",
  "\ry", "h", "h\ry", "?", "\x1b", "\x1b", "s", "3", "s12345\r",
]

const days: List<Puzzle> = Level.all.map(level => Puzzle.generate(level, 5))

type Player { app: App, session: ui.Session = ui.Session.new((80, 24)) }

fn Player.press(edit self, typed: Str) -> Text {
  @session.send_keys(typed, uses_alt: false)
  edit state = @app
  @session.render((edit provider) => with ui.View = edit provider { view.show(edit state) }).text()
}

test "whatever is pressed, the screen fits and the rules hold" (
  level: Level,
  head_start: u8,
  choices: [u8; 30],
) {
  puzzle = days[Int(level)]
  var player = Player { app: App(puzzle) }
  _ = player.press(" ".repeat(head_start % 16))
  for choice in choices {
    screen = player.press(keys[choice % keys.size])
    expect not screen.contains("…") and screen.lines().size == 24

    inquiry = player.app.inquiry
    expect inquiry.puzzle == puzzle and inquiry.asked.size <= level.questions
    expect inquiry.stories().has(puzzle.truth[..inquiry.heard.size])
    expect pins.are_possible(player.app.pinned, inquiry.stories())
  }
}

test "nothing on the screen depends on the truth, until a question is asked" (
  level: Level,
  story: u8,
  choices: [u8; 20],
) {
  puzzle = days[Int(level)]
  possible = ledger.stories(puzzle.scenes)
  other_truth: Story = possible[story % possible.size]
  twin =
    Puzzle.checked(level, puzzle.number, puzzle.scenes, other_truth) else panic("it's not fair")
  var one = Player { app: App(puzzle) }, other = Player { app: App(twin) }
  for typed in [" ".repeat(level.meetings)][..]
      + choices[..].map(choice => keys[choice % keys.size]) {
    is_same = one.press(typed) == other.press(typed)
    if not one.app.inquiry.asked.is_empty() or one.app.mode is :finished(_) { return }
    expect is_same
  }
}

test "the first day follows the last" {
  var app = App(Puzzle.generate(:trainee, last_day))
  app.play_next_day()
  expect app.inquiry.puzzle.number == 1
}

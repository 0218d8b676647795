// Whole games, played by pressing keys at random on generated days.
import ./keys { room_keys, typing }
import ./player { Player, start_day }
import ./puzzle { last_day }
import ./samples { day_at }
import ./screen_reader { prose }

test "whatever is pressed, the screen fits and the rules hold" (
  level: Level,
  allowance: Allowance?,
  in_pencil: Bool,
  head_start: u8,
  choices: [u8; 30],
) {
  set_time_limit(120s)
  puzzle = day_at(level).with_allowance(allowance)
  var player = Player(puzzle, in_pencil)
  _ = player.press(" ".repeat(head_start % 16))
  for choice in choices {
    screen = player.press(typing(choice)).text()
    expect not screen.contains("…") and screen.lines().size == 24

    inquiry = player.game().inquiry
    expect inquiry.puzzle == puzzle and inquiry.asked.size <= (allowance else level.usual_questions)
    expect inquiry.stories().has(puzzle.truth[..inquiry.heard.size])
    expect if player.game().marks is :pins(pinned) { pins.are_possible(pinned, inquiry.stories()) }
  }
}

test "the fullest verdict fits, with hints, extra questions and a wrong crossing" {
  puzzle = day_at(:manager).with_allowance(9)
  var player = Player(puzzle, in_pencil: true)
  _ = player.press(" \ry".repeat(6) + "   abcde")
  while player.game().inquiry.advice() is :ask(question) { player.game().inquiry.ask(question) }
  player.game().hints = List.filled(100, Hint.question(player.game().question()))
  screen = player.screen("s{room_keys(ledger.ending(puzzle.truth))}\r")
  extras = player.game().inquiry.asked.size - 3
  expect prose(screen).contains(
    "★★☆ Five bags home, with 100 hints from the night porter and {extras} extra questions."
  )
  expect screen.contains("really had it.") and screen.contains("q quit")
}

test "the first day follows the last" {
  var player = start_day(:trainee, last_day)
  player.app.play_next_day()
  expect player.game().inquiry.puzzle.number == 1
}

// Whole games, played by pressing keys at random on generated days.
import ./keys { typing }
import ./player { Player }
import ./samples { day_at }

test "whatever is pressed, the screen fits and the rules hold" (
  level: Level,
  allowance: Allowance?,
  in_pencil: Bool,
  head_start: u8,
  choices: [u8; 30],
) {
  set_time_limit(120s)
  puzzle = day_at(level).with_allowance(allowance)
  var player = Player(puzzle, in_pencil)
  _ = player.press(" ".repeat(head_start % 16))
  for choice in choices {
    screen = player.press(typing(choice)).text()
    expect not screen.contains("…") and screen.lines().size == 24

    inquiry = player.game().inquiry
    expect inquiry.puzzle == puzzle and inquiry.asked.size <= (allowance else level.usual_questions)
    expect inquiry.stories().has(puzzle.truth[..inquiry.heard.size])
    expect if player.game().marks is :pins(pinned) { pins.are_possible(pinned, inquiry.stories()) }
  }
}

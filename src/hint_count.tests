// The verdict's count of hints, compared with the advice that she read on the screen.
import ./app { App }
import ./player { Player }
import ./puzzle { Puzzle }

test "restoring a bag and crossing it out are two hints, however often each is given" {
  var player = Player { app: App(Puzzle.generate(:trainee, 1), in_pencil: true) }
  _ = player.press(" c\x1b[C\x1b[Ca ae   ")
  for _ in 0..2 {
    expect player.screen("h")
      .contains("You've crossed out E for Ada here, but the clues don't rule it out.")
  }

  _ = player.press("e")
  _ = player.at("Breakfast", :dev, "\ry")
  for _ in 0..2 { expect player.screen("h").contains("Ada can't have E here.") }
  expect player.screen("s25314\r")
    .contains("★★☆ Five bags home, with 2 hints from the night porter.")
}

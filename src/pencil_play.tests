// In pencil, the game does none of the deducing for her.
import ./keys { typing }
import ./player { hear_day }
import ./samples { unmarked_evening }
import ./screen_reader { bags_in_row, counts_endings }

test "the ledger and the desk apply no clue, and nothing counts the endings" {
  var player = hear_day(:trainee, 1, in_pencil: true)
  evening = player.screen()
  expect evening.contains("Trainee, day 1, in pencil") and not counts_endings(evening)
  expect bags_in_row(evening, "Evening") == unmarked_evening
  shuttle = player.at("Shuttle", :cleo)
  expect bags_in_row(shuttle, "Shuttle") == "AC B AC D E" and shuttle.contains("(has C)")
  desk = player.screen("s")
  expect desk.contains("in pencil") and bags_in_row(desk, "Could have") == unmarked_evening
}

test "whatever is pressed but h, nothing counts the endings before the verdict" (
  choices: [u8; 30],
) {
  var player = hear_day(:trainee, 1, in_pencil: true)
  for choice in choices {
    screen = player.screen(typing(choice).replace("h", ""))
    if player.game().mode is :finished(_, _) { break }
    expect not counts_endings(screen)
  }
}

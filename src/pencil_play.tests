// Games in pencil, played by their keys. Most are on the trainee's first day.
import ./app { Setup }
import ./keys { escape, trainee_home, typing }
import ./player { Player, hear_day, start_day }
import ./samples { unmarked_evening }
import ./screen_reader { bags_in_row, counts_endings }

test "the ledger and the desk apply no clue, and nothing counts the endings" {
  var player = hear_day(:trainee, 1, in_pencil: true)
  evening = player.screen()
  expect evening.contains("Trainee, day 1, in pencil") and not counts_endings(evening)
  expect bags_in_row(evening, "Evening") == unmarked_evening
  shuttle = player.at("Shuttle", :cleo)
  expect bags_in_row(shuttle, "Shuttle") == "AC B AC D E" and shuttle.contains("(has C)")
  desk = player.screen("s")
  expect desk.contains("in pencil") and bags_in_row(desk, "Could have") == unmarked_evening
}

test "whatever is pressed but h, nothing counts the endings before the verdict" (
  choices: [u8; 30],
) {
  var player = hear_day(:trainee, 1, in_pencil: true)
  for choice in choices {
    screen = player.screen(typing(choice).replace("h", ""))
    if player.game().mode is :finished(_, _) { break }
    expect not counts_endings(screen)
  }
}

test "the next day has no crossings, and none to undo" {
  var player = hear_day(:trainee, 1, in_pencil: true)
  expect player.screen("b{trainee_home}nu").contains("no change to your crossings to undo")
  expect bags_in_row(player.screen("     "), "Evening") == "ACD BCDE ACD BCDE BCDE"
}

test "p switches pencil at the welcome screen, which shows the choice" {
  var player = Player { app: :welcome(Setup { number: 1 }) }
  expect player.screen().contains("Pencil    off") and not player.screen().contains("in pencil")
  expect player.screen("p").contains("Pencil    on")
    and player.screen().contains("day 1, in pencil")
  var by_option = hear_day(:trainee, 1, in_pencil: true)
  expect player.screen("1     ") == by_option.screen()
}

test "switching pencil on and off again gives the usual game" {
  var player = Player { app: :welcome(Setup { number: 1 }) }
  screen = player.screen("pp1     ")
  expect screen.contains("2 possibilities, 1 question") and not screen.contains("pencil")
  expect bags_in_row(screen, "Evening") == "D AE C AE B"
}

test "the choice can't change during a day, and lasts through n and l" {
  in_pencil = each(false, true)
  var player = start_day(:trainee, 1, in_pencil: in_pencil)
  for typed in ["p     p", "?p{escape}", "sp", "25314\rp", "n", "     s12345\rl", "2"] {
    expect player.screen(typed).contains("in pencil") == in_pencil
  }

  expect player.screen().contains("Clerk, day 3")
}

test "the verdict names the first crossing of a bag that the guest really had" {
  var player = hear_day(:trainee, 1, in_pencil: true)
  _ = player.at("Spa", :eva, "b")
  _ = player.at("Shuttle", :cleo, "c")
  (rooms, stars) = each((trainee_home, 1), ("s12345\r", 0))
  verdict = player.screen(rooms)
  expect verdict.count("★") == stars and verdict.contains("lucky guess") == (stars == 1)
  expect verdict.contains("You crossed out C for Cleo at 8:30, but Cleo really had it.")
  expect verdict.count("crossed out") == 1 and verdict.contains("day 1, in pencil")
  expect bags_in_row(verdict, "Evening") == "D A C E B"
}

test "the verdict passes over a crossing that was removed, or that was a right guess" {
  var player = hear_day(:trainee, 1, in_pencil: true)
  _ = player.at("Shuttle", :cleo, "cc")
  _ = player.at("Breakfast", :dev, "a")
  expect not player.screen(trainee_home).contains("crossed out")
}

test "the instructions explain pencil play, and fit on the page" {
  var player = hear_day(:trainee, 1, in_pencil: true)
  help = player.screen("?")
  expect help.contains("How to play, in pencil") and help.contains("u to undo")
  expect help.contains("third star.") and help.contains("Esc back")
  expect not help.contains("…") and not help.lower_ascii().contains("pin")
}

// Games with a chosen number of questions, played by their keys.
import ./app { App }
import ./player { Player, row }
import ./puzzle { Allowance, Level, Puzzle }

const trainee_home = "s25314\r"
const clerk_home = "s54132\r"

// Starts this level's first day, and hears all of it.
fn first_day(level: Level, allowance: Allowance, in_pencil: Bool = false) -> Player {
  var player = Player { app: App(Puzzle.generate(level, 1).with_allowance(allowance), in_pencil) }
  _ = player.press(" ".repeat(level.meetings))
  player
}

test "a question that she had but didn't ask costs nothing" {
  var player = first_day(:trainee, 2)
  expect player.screen().contains("2 possibilities, 2 questions")
  expect row(player.screen(), "Evening") == "D AE C AE B"
  expect player.at("Breakfast", :dev, "\ry").contains("1 possibility, 1 question")
  expect player.screen(trainee_home).contains("★★★ Five bags home, by pure deduction.")
}

test "an extra question costs the third star" {
  var player = first_day(:trainee, 2)
  answered = player.at("Pool", :ada, "\ry")
  expect answered.contains("Ada picked the same bag up again.")
  expect answered.contains("2 possibilities, 1 question")
  _ = player.at("Breakfast", :dev, "\ry")
  expect player.screen(trainee_home).contains("★★☆ Five bags home, with 1 extra question.")
}

test "a hint as well costs no more, and the verdict mentions both" {
  var player = first_day(:trainee, 2)
  _ = player.at("Pool", :ada, "\ry")
  expect player.screen("h").contains("Try asking about Dev here.")
  expect player.cursor() == "Breakfast Dev"
  expect player.screen("\ry{trainee_home}")
    .contains("★★☆ Five bags home, with 1 hint from the night porter and 1 extra question.")
}

test "after extra questions, a lucky win still earns one star, and a loss none" {
  var player = first_day(:clerk, 3)
  _ = player.at("Pool", :ada, "\ry")
  _ = player.at("Lunch", :cleo, "\ry")
  expect player.at("Tennis", :cleo, "\ry").contains("3 possibilities, 0 questions")
  expect player.at("Sunset bar", :dev, "\r").contains("You have no questions left.")
  (rooms, verdict) =
    each((clerk_home, "★☆☆ Five bags home, but it was a lucky guess."), ("s12345\r", "☆☆☆"))
  expect player.screen(rooms).contains(verdict)
}

test "in pencil too, the usual number of questions can earn three stars" {
  var player = first_day(:clerk, 9, in_pencil: true)
  _ = player.at("Pool", :ada, "\ry")
  expect player.at("Sunset bar", :dev, "\ry").contains("7 questions")
  expect player.screen(clerk_home).contains("★★★")
}

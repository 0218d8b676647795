// Going on to the next day, by n or by l. Her choices last, and nothing that she did counts.
import ./app { Setup }
import ./game { Game }
import ./keys { escape, sample_home, trainee_home }
import ./player { Player, hear_day, sample_screen, start_day }
import ./puzzle { Allowance, Level, last_day }
import ./samples { day_at }
import ./screen_reader { bags_in_row, heading }

test "one day's hint doesn't cost a star on the next" {
  var player = hear_day(:trainee, 1)
  _ = player.press("hhh")
  expect player.at("Breakfast", :dev, "\ry{trainee_home}")
    .contains("★★☆ Five bags home, with 1 hint ")
  _ = player.press("{each("n", "l1")}     ")
  expect player.at("Beach", :dev, "\rys").count("Room ___") == 5
  expect player.screen("15234\r").contains("★★★")
}

// Goes on from a verdict in each way. It compares whole games, so it covers fields that are added.
fn expect_fresh_starts(finished: Game) {
  (puzzle, in_pencil) = (finished.inquiry.puzzle, finished.is_in_pencil())
  (number, allowance) = (puzzle.number + 1, puzzle.allowance)
  var player = Player { app: :playing(finished) }
  _ = player.press("l")
  expect player.app == :welcome(Setup { number, in_pencil, allowance })
  for (typed, level) in [("n", puzzle.level), ("l1", :trainee), ("l2", :clerk), ("l3", :manager)] {
    player = Player { app: :playing(finished) }
    _ = player.press(typed)
    expect player.app == start_day(level, number, allowance, in_pencil).app
  }
}

test "no hint, question, pin, crossing, undo history or room carries over" {
  var player = hear_day(:trainee, 1, allowance: 2, in_pencil: each(false, true))
  _ = player.press("h")
  _ = player.at("Pool", :ada, "\ry")
  verdict = player.at("Breakfast", :dev, "\rye{trainee_home}")
  expect verdict.contains("with 1 hint from the night porter and 1 extra question.")
  match player.game().marks {
    :pins(pinned) => expect pinned.size == 1
    :pencil(own) => expect own.crossings.size == 1 and own.earlier.size == 1
  }

  expect_fresh_starts(player.game())
}

test "whatever is pressed during a day, the next is as if she had started with it" (
  level: Level,
  allowance: Allowance?,
  in_pencil: Bool,
  choices: [u8; 20],
) {
  set_time_limit(120s)
  var player = Player(day_at(level).with_allowance(allowance), in_pencil)
  player.play_to_the_evening(choices)
  expect player.screen("s12345\r").contains("What really happened")
  expect_fresh_starts(player.game())
}

test "l keeps her choices from the last day to the first, and pencil can then be switched off" {
  var player = hear_day(:trainee, 999_999, allowance: 4, in_pencil: true)
  welcome = player.screen("s12345\rl")
  expect welcome.contains("Choose your shift for day 1, in pencil")
  expect welcome.count("mix-ups, 4 questions") == 3
  expect heading(player.screen("p2")) == "Clerk, day 1 1 possibility, 4 questions"
}

test "the next day starts afresh, at the same level or another" {
  next = sample_screen("    c\ry{sample_home}n")
  expect next.contains("Clerk, day 2") and next.contains("2 questions") and not next.contains("*")
  expect sample_screen("    {sample_home}l").contains("Choose your shift for day 2")
  expect sample_screen("    {sample_home}l3").contains("Manager, day 2")
}

test "the next day has no crossings, and none to undo" {
  var player = hear_day(:trainee, 1, in_pencil: true)
  _ = player.at("Spa", :ben, "b")
  _ = player.at("Breakfast", :dev, "\ry")
  expect player.screen("{trainee_home}nu").contains("no change to your crossings to undo")
  expect bags_in_row(player.screen("     "), "Evening") == "ACD BCDE ACD BCDE BCDE"
  expect player.screen().contains("Trainee, day 2, in pencil")
}

test "the choice of pencil can't change during a day, and lasts through n and l" {
  in_pencil = each(false, true)
  var player = start_day(:trainee, 1, in_pencil: in_pencil)
  for typed in ["p     p", "?p{escape}", "sp", "25314\rp", "n", "     s12345\rl", "2"] {
    expect player.screen(typed).contains("in pencil") == in_pencil
  }

  expect player.screen().contains("Clerk, day 3")
}

test "the first day follows the last" {
  var player = start_day(:trainee, last_day)
  player.app.play_next_day()
  expect player.game().inquiry.puzzle.number == 1
}

test "the next day has all the questions that she chose, however many she has asked" {
  (level, allowance, in_pencil, second_scene, next) = each(
    (Level.trainee, 2, false, "Breakfast", "Trainee, day 2 1 possibility, 2 questions"),
    (Level.clerk, 9, true, "Sunset bar", "Clerk, day 2, in pencil 9 questions"),
  )
  var player = hear_day(level, 1, allowance, in_pencil)
  _ = player.at("Pool", :ada, "\ry")
  expect player.at(second_scene, :dev, "\ry").contains(" {allowance - 2} questions")
  expect heading(player.screen("s12345\rn")) == next
}

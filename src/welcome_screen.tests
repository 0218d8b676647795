// What the welcome screen shows, and what she can choose there.
import ./keys { trainee_home }
import ./player { Player, hear_day }
import ./screen_reader { bags_in_row, heading }

test "p switches pencil at the welcome screen, which shows the choice" {
  var player = Player { app: :welcome(Setup { number: 1 }) }
  expect player.screen().contains("Pencil    off") and not player.screen().contains("in pencil")
  expect player.screen("p").contains("Pencil    on")
    and player.screen().contains("day 1, in pencil")
  var by_option = hear_day(:trainee, 1, in_pencil: true)
  expect player.screen("1     ") == by_option.screen()
}

test "switching pencil on and off again gives the usual game" {
  var player = Player { app: :welcome(Setup { number: 1 }) }
  screen = player.screen("pp1     ")
  expect screen.contains("2 possibilities, 1 question") and not screen.contains("pencil")
  expect bags_in_row(screen, "Evening") == "D AE C AE B"
}

test "the welcome screen shows what she'll get at each level, and that lasts through l" {
  (allowance, questions) = each((1, "1 question"), (4, "4 questions"))
  var player = Player { app: :welcome(Setup { number: 1, allowance }) }
  for typed in ["", "1     {trainee_home}l"] {
    expect player.screen(typed).count("mix-ups, {questions}") == 3
  }

  expect heading(player.screen("3")) == "Manager, day 2 1 possibility, {questions}"
}

test "if she doesn't choose, each level has its usual number, before l and after it" {
  var player = Player { app: :welcome(Setup { number: 1 }) }
  for typed in ["", "1     {trainee_home}l"] {
    screen = player.screen(typed)
    expect screen.contains("Trainee   5 mix-ups, 1 question")
    expect screen.contains("Clerk     7 mix-ups, 2 questions")
    expect screen.contains("Manager   9 mix-ups, 3 questions")
  }

  expect heading(player.screen("3")) == "Manager, day 2 1 possibility, 3 questions"
}

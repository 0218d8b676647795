// Games with a chosen number of questions, played by their keys.
import ./app { Setup }
import ./keys { trainee_home }
import ./player { Player, hear_day }
import ./puzzle { Level }
import ./screen_reader { heading, prose }

test "the welcome screen shows what she'll get at each level, and that lasts through l" {
  (allowance, questions) = each((1, "1 question"), (4, "4 questions"))
  var player = Player { app: :welcome(Setup { number: 1, allowance }) }
  for typed in ["", "1     {trainee_home}l"] {
    expect player.screen(typed).count("mix-ups, {questions}") == 3
  }

  expect heading(player.screen("3")) == "Manager, day 2 1 possibility, {questions}"
}

test "if she doesn't choose, each level has its usual number, before l and after it" {
  var player = Player { app: :welcome(Setup { number: 1 }) }
  for typed in ["", "1     {trainee_home}l"] {
    screen = player.screen(typed)
    expect screen.contains("Trainee   5 mix-ups, 1 question")
    expect screen.contains("Clerk     7 mix-ups, 2 questions")
    expect screen.contains("Manager   9 mix-ups, 3 questions")
  }

  expect heading(player.screen("3")) == "Manager, day 2 1 possibility, 3 questions"
}

test "the instructions say how her questions compare with what's needed, and fit on the page" {
  (level, allowance, sentence) = each(
    (Level.trainee, 9, "You need only 1 question, if you choose well, and any more cost the third"),
    (
      Level.manager,
      4,
      "You need only 3 questions, if you choose well, and any more cost the third",
    ),
    (Level.manager, 3, "You have just enough questions, if you choose well."),
    (Level.manager, 2, "The staff answer some unasked, so you have enough questions"),
  )
  in_pencil = each(false, true)
  var player = hear_day(level, 1, allowance, in_pencil)
  help = player.screen("?")
  text = prose(help)
  expect text.contains(sentence)
    and text.contains("just enough") == (allowance == level.usual_questions)
  ending = if in_pencil { "and costs the third star." } else { "h points to a good question." }
  expect text.ends_with("{ending} Esc back") and not help.contains("…")
}

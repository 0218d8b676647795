// Games with a chosen number of questions, played by their keys.
import ./app { Setup }
import ./keys { clerk_home, trainee_home }
import ./player { Player, hear_day }
import ./puzzle { Level }
import ./screen_reader { bags_in_row, heading, prose }
import ./words

test "a question that she had but didn't ask costs nothing" {
  var player = hear_day(:trainee, 1, allowance: 2)
  expect player.screen().contains("2 possibilities, 2 questions")
  expect bags_in_row(player.screen(), "Evening") == "D AE C AE B"
  expect player.at("Breakfast", :dev, "\ry").contains("1 possibility, 1 question")
  expect player.screen(trainee_home).contains("★★★ Five bags home, by pure deduction.")
}

test "an extra question costs the third star" {
  var player = hear_day(:trainee, 1, allowance: 2)
  answered = player.at("Pool", :ada, "\ry")
  expect answered.contains("Ada picked the same bag up again.")
  expect answered.contains("2 possibilities, 1 question")
  _ = player.at("Breakfast", :dev, "\ry")
  expect player.screen(trainee_home).contains("★★☆ Five bags home, with 1 extra question.")
  expect heading(player.screen("n")) == "Trainee, day 2 1 possibility, 2 questions"
}

test "a hint as well costs no more, and the verdict mentions both" {
  var player = hear_day(:trainee, 1, allowance: 2)
  _ = player.at("Pool", :ada, "\ry")
  expect player.screen("h").contains("Try asking about Dev here.")
  expect player.cursor() == "Breakfast Dev"
  expect player.screen("\ry{trainee_home}")
    .contains("★★☆ Five bags home, with 1 hint from the night porter and 1 extra question.")
}

test "after extra questions, a lucky win still earns one star, and a loss none" {
  var player = hear_day(:clerk, 1, allowance: 3)
  _ = player.at("Pool", :ada, "\ry")
  _ = player.at("Lunch", :cleo, "\ry")
  expect player.at("Tennis", :cleo, "\ry").contains("3 possibilities, 0 questions")
  expect player.at("Sunset bar", :dev, "\r").contains("You have no questions left.")
  (rooms, verdict) =
    each((clerk_home, "★☆☆ Five bags home, but it was a lucky guess."), ("s12345\r", "☆☆☆"))
  expect player.screen(rooms).contains(verdict)
}

test "in pencil too, the usual number of questions can earn three stars" {
  var player = hear_day(:clerk, 1, allowance: 9, in_pencil: true)
  _ = player.at("Pool", :ada, "\ry")
  expect player.at("Sunset bar", :dev, "\ry").contains("7 questions")
  expect player.screen(clerk_home).contains("★★★")
  expect heading(player.screen("n")) == "Clerk, day 2, in pencil 9 questions"
}

test "the welcome screen shows what she'll get at each level, and that lasts through l" {
  (allowance, questions) = each((1, "1 question"), (4, "4 questions"))
  var player = Player { app: :welcome(Setup { number: 1, allowance }) }
  for typed in ["", "1     {trainee_home}l"] {
    expect player.screen(typed).count("mix-ups, {questions}") == 3
  }

  expect heading(player.screen("3")) == "Manager, day 2 1 possibility, {questions}"
}

test "if she doesn't choose, each level has its usual number, before l and after it" {
  var player = Player { app: :welcome(Setup { number: 1 }) }
  for typed in ["", "1     {trainee_home}l"] {
    screen = player.screen(typed)
    expect screen.contains("Trainee   5 mix-ups, 1 question")
    expect screen.contains("Clerk     7 mix-ups, 2 questions")
    expect screen.contains("Manager   9 mix-ups, 3 questions")
  }

  expect heading(player.screen("3")) == "Manager, day 2 1 possibility, 3 questions"
}

test "with fewer questions than usual, an answer that she didn't ask for costs nothing" {
  var player = hear_day(:clerk, 1, allowance: 1)
  expect player.screen().contains("possibilities, 1 question")
  heard = player.game().knowledge().heard
  given = heard.first_where(scene => scene.clues.any(clue => clue is :took(_, _)))
    else panic("no answer was given")
  setting = words.setting(given.place)
  expect player.at(setting.title, :ada).contains("The {setting.witness}: “")

  // The hint is taken in a copy of the game, so that it costs no star in this one.
  var hinted = Player { app: player.app }
  _ = hinted.press("h")
  title = words.setting(heard[hinted.game().moment].place).title
  expect player.at(title, hinted.game().guest, "\ry").contains("1 possibility, 0 questions")
  expect player.screen(clerk_home).contains("★★★")
}

test "the instructions say how her questions compare with what's needed, and fit on the page" {
  (level, allowance, sentence) = each(
    (Level.trainee, 9, "You need only 1 question, if you choose well, and any more cost the third"),
    (
      Level.manager,
      4,
      "You need only 3 questions, if you choose well, and any more cost the third",
    ),
    (Level.manager, 3, "You have just enough questions, if you choose well."),
    (Level.manager, 2, "The staff answer some unasked, so you have enough questions"),
  )
  in_pencil = each(false, true)
  var player = hear_day(level, 1, allowance, in_pencil)
  help = player.screen("?")
  text = prose(help)
  expect text.contains(sentence)
    and text.contains("just enough") == (allowance == level.usual_questions)
  ending = if in_pencil { "and costs the third star." } else { "h points to a good question." }
  expect text.ends_with("{ending} Esc back") and not help.contains("…")
}

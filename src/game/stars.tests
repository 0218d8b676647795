// The stars that a day earns, and what costs the third.
import ../keys { clerk_home, right, room_keys, sample_home, trainee_home, up }
import ../player { Player, hear_day, sample_screen, start_day }
import ../samples { day_at, goggles_day }
import ../screen_reader { bags_in_row, prose }
import ../words

test "the verdict tells a deduction from one that took hints" {
  expect sample_screen("    \ry{up}{right}\ry{sample_home}").contains("by pure deduction")
  expect sample_screen("    hh\ryh\ry{sample_home}").contains("with 2 hints")
}

test "only a hint that points to a question costs a star" {
  (keys, stars) = each(("h    \ry{up}{right}\ryh", 3), ("    h\ryh\ry", 2), ("    h\ry", 1))
  var player = Player(goggles_day())
  expect player.press("{keys}{sample_home}").text().count("★") == stars
}

test "in pencil, a hint waits until the day is heard, and costs a star only if it points to something" {
  var player = start_day(:trainee, 1, in_pencil: true)
  early = player.screen(" ah")
  expect early.contains("Hear the whole day first.") and not early.contains("ledger")
  (typed, stars) = each(("", 3), ("h", 2), ("xh", 2))
  _ = player.screen("    {typed}")
  _ = player.at("Breakfast", :dev, "\ry")
  expect player.screen(trainee_home).count("★") == stars
}

test "a question that she had but didn't ask costs nothing" {
  var player = hear_day(:trainee, 1, allowance: 2)
  expect player.screen().contains("2 possibilities, 2 questions")
  expect bags_in_row(player.screen(), "Evening") == "D AE C AE B"
  expect player.at("Breakfast", :dev, "\ry").contains("1 possibility, 1 question")
  expect player.screen(trainee_home).contains("★★★ Five bags home, by pure deduction.")
}

test "an extra question costs the third star" {
  var player = hear_day(:trainee, 1, allowance: 2)
  answered = player.at("Pool", :ada, "\ry")
  expect answered.contains("Ada picked the same bag up again.")
  expect answered.contains("2 possibilities, 1 question")
  _ = player.at("Breakfast", :dev, "\ry")
  expect player.screen(trainee_home).contains("★★☆ Five bags home, with 1 extra question.")
}

test "a hint as well costs no more, and the verdict mentions both" {
  var player = hear_day(:trainee, 1, allowance: 2)
  _ = player.at("Pool", :ada, "\ry")
  expect player.screen("h").contains("Try asking about Dev here.")
  expect player.cursor() == "Breakfast Dev"
  expect player.screen("\ry{trainee_home}")
    .contains("★★☆ Five bags home, with 1 hint from the night porter and 1 extra question.")
}

test "after extra questions, a lucky win still earns one star, and a loss none" {
  var player = hear_day(:clerk, 1, allowance: 3)
  _ = player.at("Pool", :ada, "\ry")
  _ = player.at("Lunch", :cleo, "\ry")
  expect player.at("Tennis", :cleo, "\ry").contains("3 possibilities, 0 questions")
  expect player.at("Sunset bar", :dev, "\r").contains("You have no questions left.")
  (rooms, verdict) =
    each((clerk_home, "★☆☆ Five bags home, but it was a lucky guess."), ("s12345\r", "☆☆☆"))
  expect player.screen(rooms).contains(verdict)
}

test "in pencil too, the usual number of questions can earn three stars" {
  var player = hear_day(:clerk, 1, allowance: 9, in_pencil: true)
  _ = player.at("Pool", :ada, "\ry")
  expect player.at("Sunset bar", :dev, "\ry").contains("7 questions")
  expect player.screen(clerk_home).contains("★★★")
}

test "with fewer questions than usual, an answer that she didn't ask for costs nothing" {
  var player = hear_day(:clerk, 1, allowance: 1)
  expect player.screen().contains("possibilities, 1 question")
  heard = player.game().knowledge().heard
  given = heard.first_where(scene => scene.clues.any(clue => clue is :took(_, _)))
    else panic("no answer was given")
  setting = words.setting(given.place)
  expect player.at(setting.title, :ada).contains("The {setting.witness}: “")

  // The hint is taken in a copy of the game, so that it costs no star in this one.
  var hinted = Player { app: player.app }
  _ = hinted.press("h")
  title = words.setting(heard[hinted.game().moment].place).title
  expect player.at(title, hinted.game().guest, "\ry").contains("1 possibility, 0 questions")
  expect player.screen(clerk_home).contains("★★★")
}

test "the fullest verdict fits, with hints, extra questions and a wrong crossing" {
  puzzle = day_at(:manager).with_allowance(9)
  var player = Player(puzzle, in_pencil: true)
  _ = player.press(" \ry".repeat(6) + "   abcde")
  while player.game().inquiry.advice() is :ask(question) { player.game().inquiry.ask(question) }
  player.game().hints = List.filled(100, Hint.question(player.game().question()))
  screen = player.screen("s{room_keys(ledger.ending(puzzle.truth))}\r")
  extras = player.game().inquiry.asked.size - 3
  expect prose(screen).contains(
    "★★☆ Five bags home, with 100 hints from the night porter and {extras} extra questions."
  )
  expect screen.contains("really had it.") and screen.contains("q quit")
}

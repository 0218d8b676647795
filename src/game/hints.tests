// Where a hint points and what it says, with and without pencil.
import ../keys { trainee_home, up }
import ../player { Player, hear_day, sample_screen }
import ../samples { day_at, unmarked_evening }
import ../screen_reader { bags_in_row, counts_endings, words_in_row }
import ../words

test "hints lead to one ending" {
  expect sample_screen("h").contains("Hear the whole day first.")
  expect sample_screen("    h\ryh\ry").contains("Only one ending is left.")
  expect sample_screen(" \ry   h").contains("No question is sure to settle it now")
  expect sample_screen(" \ry   \ryh").contains("2 ways, and you'll have to guess.")
}

test "a hint doesn't say that an answer might help when none can" {
  // Ada's bag now hangs on two mix-ups, and either one alone leaves both endings.
  var player = hear_day(:clerk, 235)
  screen = player.press("{up}{up}\ryh").text()
  expect screen.contains("2 possibilities, 1 question") and screen.contains("No question is sure")
  expect not screen.contains("might help")
}

test "with a question to spare, a hint still goes to a mix-up that matters" {
  // After the first answer, breakfast is in doubt, but only the bar makes any difference.
  var player = hear_day(:manager, 4)
  screen = player.press("h\ryh").text()
  expect screen.contains("2 possibilities, 2 questions")
  expect words_in_row(screen, "▸").contains("Sunset bar")
}

test "in pencil, a hint names a bag to cross out and its clue, unless a crossing is wrong" {
  var player = hear_day(:trainee, 1, in_pencil: true)
  hinted = player.screen("h")
  expect hinted.contains("Ada can't have C here. That follows from 1 clue: 8:30 Cleo.")
  expect player.cursor() == "Shuttle Ada" and bags_in_row(hinted, "Evening") == unmarked_evening
  _ = player.at("Shuttle", :cleo, "c")
  warned = player.at("Spa", :ben, "h")
  expect warned.contains("You've crossed out C for Cleo here, but the clues don't rule it out.")
  expect player.cursor() == "Shuttle Cleo" and bags_in_row(warned, "Shuttle") == "AC B Ac D E"
}

const all_but_one: List<(Text, Guest, Text)> = [
  ("Shuttle", :ada, "c"),
  ("Shuttle", :cleo, "a"),
  ("Breakfast", :ada, "a"),
  ("Breakfast", :dev, "d"),
  ("Pool", :ada, "ae"),
  ("Pool", :eva, "d"),
  ("Lunch", :ada, "ae"),
  ("Lunch", :dev, "d"),
  ("Spa", :eva, "ae"),
]

test "hints go on to a bag that takes two clues, and then to a question" {
  var player = hear_day(:trainee, 1, in_pencil: true)
  for (title, guest, letters) in all_but_one { _ = player.at(title, guest, letters) }
  hinted = player.screen("h")
  expect player.cursor() == "Spa Ben" and ["10:30", "12:00"].any(time => {
    hinted.contains("Ben can't have B here. That follows from 2 clues: {time} Ada and 16:15 Eva.")
  })

  expect bags_in_row(player.screen("b"), "Evening") == "D AE C AE B"
  expect player.screen("h").contains("Your ledger is right. Try asking about Dev here.")
  expect player.cursor() == "Breakfast Dev"
  expect player.screen("\ry{trainee_home}").contains("★★☆ Five bags home, with 2 hints")
}

test "an answer is a clue too, and only a hint says that the day is settled" {
  var player = hear_day(:trainee, 1, in_pencil: true)
  for (title, guest, letters) in all_but_one { _ = player.at(title, guest, letters) }
  _ = player.at("Spa", :ben, "b")
  _ = player.at("Breakfast", :dev, "\ry")
  expect player.screen("h")
    .contains("Ada can't have E here. That follows from 1 clue: 9:15 Dev (answer).")
  _ = player.screen("e")
  _ = player.at("Breakfast", :dev, "a")
  expect not counts_endings(player.at("Breakfast", :eva, "de"))
  expect player.screen("h").contains("Your ledger is right. Only one ending is left.")
}

test "of several wrong crossings, a hint takes the earliest, the leftmost and the first letter" {
  var player = hear_day(:trainee, 1, in_pencil: true)
  for (title, guest, letters, named) in [
    ("Spa", Guest.ben, "a", "A for Ben"),
    ("Breakfast", :eva, "a", "A for Eva"),
    ("Breakfast", :dev, "e", "E for Dev"),
    ("Breakfast", :dev, "a", "A for Dev"),
  ] {
    expect player.at(title, guest, "{letters}h").contains("You've crossed out {named} here")
    expect player.cursor() == "{title} {guest.first_name}"
  }

  // It isn't just the newest.
  _ = player.screen("x")
  _ = player.at("Breakfast", :dev, "a")
  expect player.at("Breakfast", :eva, "ah").contains("A for Dev")
}

test "the fullest page has room for a hint that names a dozen clues, or nine with six answers" {
  (count, answers) = each((12, 3), (9, 6))
  var player = Player(day_at(:manager), in_pencil: true)
  _ = player.press("         ")
  names: List<Text> =
    List.filled(count - answers, "13:30 Cleo") + List.filled(answers, "16:15 Cleo (answer)")
  player.game().notice =
    "Cleo can't have A here. That follows from {count} clues: {words.listed(names, "and")}."

  // A scene has at most two remarks, and two answers leave nothing more to ask of it.
  remarks = player.game().inquiry.heard[player.game().moment].clues.size
  screen = player.press("").text()
  expect screen.lines().count(row => row.is_blank()) == 4 - remarks
  expect screen.count("(answer)") == answers and screen.contains("q quit")
}

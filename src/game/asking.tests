// The offer of a question, its warnings and its refusals, played by their keys.
import extra/term_ui as ui
import ../day { Scene }
import ../hands { Hands }
import ../keys { escape, right, trainee_home, up }
import ../player { Player, hear_day, sample_screen, start_day }
import ../samples { day_at, unmarked_evening }
import ../screen_reader { bags_in_row, counts_endings, words_in_row }

test "a question is spent only when it's confirmed" {
  prompt = sample_screen("   \r")
  expect prompt.contains("Ask the waitress who put down the bag that Ben picked up?")
  expect prompt.contains("It was Ben or Eva. A later remark may tell you for free.")
  expect sample_screen("   \r{each("\r", "n", escape, "ny")}").contains("2 questions")

  answered = sample_screen("   \ry")
  expect answered.contains("The waitress: “Ben left with the bag that Eva put down.”")
  expect answered.contains("1 possibility, 1 question")
  expect words_in_row(answered, "Lunch") == "▸12:00 Lunch B [E]” C A [D]"
}

test "a question that can't be asked says why" {
  expect sample_screen(" {right}\r").contains("Ben wasn't in a mix-up here.")
  expect sample_screen("  {up}\r")
    .contains("The clues already show who put down the bag that Ada picked up.")
  expect sample_screen(" \ry  \ry \r").contains("You have no questions left.")
}

test "knowing who put a bag down isn't knowing which bag it is" {
  var player = hear_day(:trainee, 1)
  frame = player.press("\r")
  expect ui.highlighted_text(frame).trim() == "[AE]"
  expect frame.text().contains("The clues already show who put down the bag that Ben picked up.")
}

test "a guest may miss a mix-up that their own bag is in" {
  screen = sample_screen("    {right}\r")
  expect words_in_row(screen, "Sunset bar") == "▸18:30 Sunset bar [BC] DE [BC] A DE"
  expect screen.contains("Ben wasn't in a mix-up here.")
}

test "with no questions left, she isn't told to save one or to ask somebody else" {
  expect sample_screen(" \ry  \ry{each("", "{right}")}\r").contains("You have no questions left.")
}

test "no key but y spends a question, or changes the evidence" {
  var player = Player(day_at(:trainee))
  _ = player.press("     h" + each("", "\r", "s", "?"))
  before = player.game()
  for key in 1..u8(128) {
    var trial = Player { app: player.app }
    _ = trial.press("{Char(key)}")
    expect (trial.game().inquiry != before.inquiry) == (key == 'y' and before.mode is :confirming)
  }
}

test "in pencil, a question lists everyone in the mix-up, and its answer crosses nothing out" {
  var player = hear_day(:trainee, 1, in_pencil: true)
  refused = player.at("Spa", :ben, "\r")
  expect refused.contains("The clues already show who put down") and refused.contains("1 question")
  expect player.at("Breakfast", :dev, "\r").contains("It was Ada, Dev or Eva.")
  answered = player.screen("y")
  expect answered.contains("The waiter: “Dev left with the bag that Eva put down.”")
  expect bags_in_row(answered, "Evening") == unmarked_evening and not counts_endings(answered)
  expect player.screen(trainee_home).count("★") == 3
}

const extra_warning = "An extra question rules out three stars."
const settled_warning = "The ending is already settled."

test "an offer warns of an extra question, and without pencil of a settled ending" {
  in_pencil = each(false, true)
  var player = hear_day(:trainee, 2, allowance: 2, in_pencil)
  first = player.at("Beach", :dev, "\r")
  expect first.contains("y spend a question")
  expect not first.contains(extra_warning) and not first.contains(settled_warning)
  _ = player.press("y")
  second = player.at("Pool", :ada, "\r")
  expect second.contains(extra_warning) and second.contains(settled_warning) == not in_pencil
  (reply, verdict) = each(("n", "★★★"), ("y", "★★☆ Five bags home, with 1 extra question."))
  expect player.screen("{reply}s15234\r").contains(verdict)
}

test "before the day is over, the offer of an extra question has three lines" {
  var player = start_day(:trainee, 4, allowance: 2)
  offer = player.screen(" \ry \r").lines().map(line => "{line.trim()}")
  expect offer[19..22].join("\n") == """
    Ask the waiter who put down the bag that Ben picked up?
    It was Dev or Eva. A later remark may tell you for free.
    An extra question rules out three stars.
    """
}

test "an offer says that the ending is settled even if the question would cost no star" {
  var player = hear_day(:manager, 4)
  expect player.screen("h\ryh\ry").contains("1 possibility, 1 question")
  offer = player.at("Breakfast", player.game().knowledge().heard[2].party[0], "\r")
  expect offer.contains(settled_warning) and not offer.contains(extra_warning)
}

test "one possibility so far isn't a settled ending" {
  scenes: List<Scene> = [
    Scene { place: :check_in, party: [] },
    Scene { place: :shuttle, party: [:ada, :ben] },
    Scene { place: :pool, party: [:ada, :ben], clues: [:holds(:ada, :alarm_clock)] },
    Scene { place: :lunch, party: [:dev, :eva] },
  ]
  truth = List.filled(scenes.size, Hands.on_arrival())
  puzzle = Puzzle.checked(:trainee, 1, scenes, truth) else panic("it's not fair")
  var player = Player(puzzle)
  offer = player.screen("  \r")
  expect offer.contains("1 possibility") and offer.contains("A later remark may tell you for free.")
  expect not offer.contains("settled")
}

// A scene has at most two remarks, and two answers leave nothing more to ask of it.
test "a manager's fullest scene has room for the longest offer" {
  var player = hear_day(:manager, 38, allowance: 9)
  _ = player.press("h\ry".repeat(3))
  _ = player.at("Lunch", :ada, "\ry")
  offer = player.at("Lunch", :cleo, "\r")
  expect offer.count("“") == 3 and offer.contains("Ask the waitress")
  expect offer.contains(settled_warning) and offer.contains(extra_warning)
  expect offer.contains("n never mind") and not offer.contains("…")
}

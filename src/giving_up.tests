// What q does at each point in a game.
import ./keys { down, escape, left, right, trainee_home, typing, up }
import ./player { Player, hear_day, start_day }
import ./puzzle { Level }
import ./samples { day_at }
import ./screen_reader { bags_in_row, heading }

const question = "Give up this day?"

// The first mix-up, check-in once that's heard, an offer, the instructions and the desk.
const during_the_day: List<Text> = [" ", " {up}", "     h\r", " ?", "     s25\r"]

test "a slip onto q loses neither her crossings nor their history" {
  var player = start_day(:trainee, 1, in_pencil: true)
  before = player.screen(" c")
  asking = player.screen("q")
  expect asking.contains(question)
    and player.screen("a q") == asking
    and not player.session.has_quit()
  expect player.screen("n") == before and bags_in_row(before, "Shuttle").starts_with("Ac ")
  expect bags_in_row(player.screen("u"), "Shuttle").starts_with("AC ")
  _ = player.press("qy")
  expect player.session.has_quit()
}

test "an offer and the desk go on from where she left them" {
  var player = hear_day(:trainee, 1)
  offer = player.at("Breakfast", :dev, "\r")
  expect player.screen("q{escape}") == offer and offer.contains("1 question")
  expect player.screen("y").contains("1 possibility, 0 questions")
  expect player.screen("s25qn314\r").contains("★★★") and not player.session.has_quit()
  _ = player.press("q")
  expect player.session.has_quit()
}

test "during a day q asks, and then y quits, n and Esc go back, and other keys do nothing" {
  var player = start_day(:trainee, 1, in_pencil: each(false, true))
  _ = player.press(each(during_the_day))
  before = player.app
  asking = player.screen("q")
  expect asking.contains(question) and not player.session.has_quit()

  var keys: List<Text> = ["\r", "\t", escape, up, down, right, left]
  for key in 32..u8(128) { keys.push("{Char(key)}") }
  for key in keys {
    var trial = Player { app: player.app }
    screen = trial.screen(key)
    expect trial.session.has_quit() == (key == "y")
    if key == "n" or key == escape {
      expect trial.app == before
    } else {
      expect trial.app == player.app and screen == asking
    }
  }
}

test "q quits at once before the first mix-up, at the verdict and at the welcome screen" {
  verdict = "     {trainee_home}"
  typed: Text = each("", "a", "?", verdict, "{verdict}n", "{verdict}l", "{verdict}l1")
  var player = start_day(:trainee, 1, in_pencil: each(false, true))
  _ = player.press("{typed}q")
  expect player.session.has_quit()
}

test "q quits at once in a window that's too small, even if she was being asked" {
  var player = start_day(:trainee, 1)
  _ = player.press(each(" ", " q"))
  before = player.app
  player.session.resize(each((79, 24), (80, 23)))
  _ = player.press("yn")
  expect player.app == before and not player.session.has_quit()
  _ = player.press("q")
  expect player.session.has_quit()
}

test "she's still being asked after the window has been too small, and n brings her offer back" {
  var player = hear_day(:trainee, 1)
  offer = player.screen("h\r")
  expect offer.contains("Ask the waiter who put down the bag that Dev picked up?")
  _ = player.press("q")
  player.session.resize((79, 24))
  expect player.screen("y").contains("80 by 24") and not player.session.has_quit()
  player.session.resize((80, 24))
  expect player.screen().contains(question)
  expect player.screen("n") == offer and heading(offer).contains("1 question")
}

test "whatever is pressed, saying no after every key makes no difference" (
  level: Level,
  in_pencil: Bool,
  head_start: u8,
  choices: [u8; 12],
) {
  set_time_limit(120s)
  var player = Player(day_at(level), in_pencil)
  _ = player.press(" ".repeat(1 + head_start % 16))
  for choice in choices {
    (frame, before) = (player.press(typing(choice)), player.app)
    if player.game().mode is :finished(_, _) { break }
    expect player.screen("q").contains(question)
    expect player.press("n").runs() == frame.runs() and player.app == before
  }
}

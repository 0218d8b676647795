// How the page sits in the window. What q does is in giving_up.tests.
import ./keys { sample_home }
import ./player { Player, sample_frame, sample_screen }
import ./samples { goggles_day }

test "a small window says what size is needed" {
  expect sample_frame("", (79, 24)).text().contains("80 by 24")
  expect sample_frame("", (80, 23)).text().contains("80 by 24")
  expect sample_frame("", (200, 60)).text().contains("Check-in")
}

test "in a small window, the game waits and only q works" {
  var player = Player(goggles_day())
  player.session.resize((79, 24))
  _ = player.press("    a\ryh{sample_home}")
  player.session.resize((80, 24))
  expect player.screen() == sample_screen("") and not player.session.has_quit()

  player.session.resize((80, 23))
  _ = player.press("q")
  expect player.session.has_quit()
}

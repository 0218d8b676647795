// A Session runs the view with no terminal.
import ./keys { escape, sample_home }
import ./player { Player, sample_frame, sample_screen }
import ./samples { goggles_day }
import ./screen_reader { words_in_row }

test "a small window says what size is needed" {
  expect sample_frame("", (79, 24)).text().contains("80 by 24")
  expect sample_frame("", (80, 23)).text().contains("80 by 24")
  expect sample_frame("", (200, 60)).text().contains("Check-in")
}

test "the desk opens only in the evening, and can be left again" {
  expect sample_screen("   s").contains("The desk opens in the evening.")
  expect words_in_row(sample_screen("    s4"), "Ada wants")
    == "Ada wants the alarm clock (A) Room 104, Dev's"
  expect sample_screen("    s4{escape}").contains("Sunset bar")
}

test "the desk won't send an owner nowhere, or two to one room" {
  expect sample_screen("    s4135\r").contains("Eva still needs a room")
  expect sample_screen("    s41355\r").contains("Room 105 has only one bag")
}

test "the verdict replays what really happened" {
  screen = sample_screen("    {sample_home}")
  expect words_in_row(screen, "Lunch") == "12:00 Lunch │ [E] ┼ ┼ [D]"
  expect screen.contains("✓ Ada knocks at 104, and Dev hands over the alarm clock.")
  expect screen.contains("✓ Cleo goes back to 103, and had the castanets all along.")
  expect screen.contains("a lucky guess")
}

test "an owner who's sent to the wrong room is told where the bag was" {
  screen = sample_screen("    s41325\r")
  expect screen.contains("✗ Dev finds the encyclopedia in 102, and should have tried 105.")
  expect screen.contains("2 guests are coming back")
}

test "nothing can be changed once the owners are sent" {
  expect sample_screen("    s41325\r{escape}{sample_home}") == sample_screen("    s41325\r")
}

test "the instructions fit on the page, and return to the game as it was" {
  expect sample_screen("?").contains("h points to a good") and not sample_screen("?").contains("…")
  expect sample_screen("    c?{escape}") == sample_screen("    c")
}

test "the next day starts afresh, at the same level or another" {
  next = sample_screen("    c\ry{sample_home}n")
  expect next.contains("Clerk, day 2") and next.contains("2 questions") and not next.contains("*")
  expect sample_screen("    {sample_home}l").contains("Choose your shift for day 2")
  expect sample_screen("    {sample_home}l3").contains("Manager, day 2")
}

test "in a small window, the game waits and only q works" {
  var player = Player(goggles_day())
  player.session.resize((79, 24))
  _ = player.press("    a\ryh{sample_home}")
  player.session.resize((80, 24))
  expect player.screen() == sample_screen("") and not player.session.has_quit()

  player.session.resize((80, 23))
  _ = player.press("q")
  expect player.session.has_quit()
}

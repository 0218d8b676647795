// A Session runs the view with no terminal.
import ./keys { down, escape, left, right, sample_home, up }
import ./player { Player, hear_day, sample_frame, sample_screen, start_day }
import ./samples { goggles_day }
import ./screen_reader { words_in_row }

test "a scene shows who met, and what each of them could be holding" {
  screen = sample_screen(" ")
  expect words_in_row(screen, "Shuttle") == "▸ 8:30 Shuttle [AD] B C [AD] E"
  expect screen.contains("Ada and Dev sling their bags") and screen.contains("2 possibilities")
}

test "a scene that's still to come gives nothing away" {
  expect words_in_row(sample_screen(" "), "Pool") == "10:30 Pool"
  expect not sample_screen(" ").contains("Ben:")
}

test "a remark changes the rows above it and below it" {
  screen = sample_screen("  ")
  expect screen.contains("Ben: “Who put the diving goggles in my bag?” (has D)")
  expect words_in_row(screen, "Shuttle") == "8:30 Shuttle [D] ┼ ┼ [A] │"
  expect words_in_row(sample_screen("    "), "Evening") == "Evening BC DE BC A DE"
}

test "the cursor stays on the scenes that have been heard" {
  expect ui.highlighted_text(sample_frame(" {right}")).trim() == "B"
  expect ui.highlighted_text(sample_frame(" {up}{up}{left}")).trim() == "E"
  expect sample_screen("     ") == sample_screen("    ")
  expect sample_screen("    ").contains("That's the whole day.")
}

test "a small window says what size is needed" {
  expect sample_frame("", (79, 24)).text().contains("80 by 24")
  expect sample_frame("", (80, 23)).text().contains("80 by 24")
  expect sample_frame("", (200, 60)).text().contains("Check-in")
}

test "hints lead to one ending" {
  expect sample_screen("h").contains("Hear the whole day first.")
  expect sample_screen("    h\ryh\ry").contains("Only one ending is left.")
  expect sample_screen(" \ry   h").contains("No question is sure to settle it now")
  expect sample_screen(" \ry   \ryh").contains("2 ways, and you'll have to guess.")
}

test "a hint doesn't say that an answer might help when none can" {
  // Ada's bag now hangs on two mix-ups, and either one alone leaves both endings.
  var player = hear_day(:clerk, 235)
  screen = player.press("{up}{up}\ryh").text()
  expect screen.contains("2 possibilities, 1 question") and screen.contains("No question is sure")
  expect not screen.contains("might help")
}

test "with a question to spare, a hint still goes to a mix-up that matters" {
  // After the first answer, breakfast is in doubt, but only the bar makes any difference.
  var player = hear_day(:manager, 4)
  screen = player.press("h\ryh").text()
  expect screen.contains("2 possibilities, 2 questions")
  expect words_in_row(screen, "▸").contains("Sunset bar")
}

test "a pin shows what would follow from it, and leaves the evidence alone" {
  screen = sample_screen("    c")
  expect words_in_row(screen, "Sunset bar") == "▸18:30 Sunset bar [bC*] DE [Bc] A DE"
  expect words_in_row(screen, "Evening") == "Evening bC DE Bc A DE"
  expect screen.contains("4 possibilities, 2 questions")
  expect screen.contains("If your pins are right, that leaves 2 possibilities.")
  expect sample_screen("    {each("cc", "Cx")}") == sample_screen("    {right}{left}")
}

test "without pencil, u and p do nothing" {
  expect sample_screen("    c{each("u", "p")}") == sample_screen("    c")
  expect sample_screen("u") == sample_screen("")
}

test "a pin that can't be right says why" {
  expect sample_screen("    e")
    .contains("Ada can't have the encyclopedia here. The clues rule it out.")
  expect sample_screen("    c{right}{right}c")
    .contains("castanets here if your other pins are right.")
}

test "a remark or an answer knocks out a wrong pin, and leaves a right one" {
  expect sample_screen(" a ").contains("That knocks out 1 pin.")
  expect sample_screen("    c\ry").contains("That knocks out 1 pin.")
  expect words_in_row(sample_screen(" d "), "Shuttle") == "8:30 Shuttle [D*] ┼ ┼ [A] │"
}

test "a pin that the last scene knocks out is reported before the day's outlook" {
  var player = start_day(:trainee, 14)
  expect ui.highlighted_text(player.press("    e")).trim() == "[acE*]"
  expect player.cursor() == "Lunch Cleo"
  screen = player.screen(down)
  expect words_in_row(screen, "▸").contains("Spa")
    and words_in_row(screen, "Evening") == "Evening D E AC AC B"
  expect words_in_row(screen, "knocks")
    .starts_with("That knocks out 1 pin. That's the whole day. It could have ended in 2 ways.")
}

test "a pin on a guest who wasn't in the mix-up shows without brackets, and outlasts the help" {
  var player = hear_day(:trainee, 1)
  screen = player.screen("{right}{right}a{up}")
  expect words_in_row(screen, "Spa") == "16:15 Spa │ [aE] ┼ Ae* [B]”"
  expect words_in_row(screen, "Evening") == "Evening D aE C Ae B"
  expect player.screen("?").contains("How to play") and player.screen("?") == screen
}

test "the desk opens only in the evening, and can be left again" {
  expect sample_screen("   s").contains("The desk opens in the evening.")
  expect words_in_row(sample_screen("    s4"), "Ada wants")
    == "Ada wants the alarm clock (A) Room 104, Dev's"
  expect sample_screen("    s4{escape}").contains("Sunset bar")
}

test "the desk won't send an owner nowhere, or two to one room" {
  expect sample_screen("    s4135\r").contains("Eva still needs a room")
  expect sample_screen("    s41355\r").contains("Room 105 has only one bag")
}

test "the verdict replays what really happened" {
  screen = sample_screen("    {sample_home}")
  expect words_in_row(screen, "Lunch") == "12:00 Lunch │ [E] ┼ ┼ [D]"
  expect screen.contains("✓ Ada knocks at 104, and Dev hands over the alarm clock.")
  expect screen.contains("✓ Cleo goes back to 103, and had the castanets all along.")
  expect screen.contains("a lucky guess")
}

test "the verdict tells a deduction from one that took hints" {
  expect sample_screen("    \ry{up}{right}\ry{sample_home}").contains("by pure deduction")
  expect sample_screen("    hh\ryh\ry{sample_home}").contains("with 2 hints")
}

test "an owner who's sent to the wrong room is told where the bag was" {
  screen = sample_screen("    s41325\r")
  expect screen.contains("✗ Dev finds the encyclopedia in 102, and should have tried 105.")
  expect screen.contains("2 guests are coming back")
}

test "nothing can be changed once the owners are sent" {
  expect sample_screen("    s41325\r{escape}{sample_home}") == sample_screen("    s41325\r")
}

test "the instructions fit on the page, and return to the game as it was" {
  expect sample_screen("?").contains("h points to a good") and not sample_screen("?").contains("…")
  expect sample_screen("    c?{escape}") == sample_screen("    c")
}

test "the next day starts afresh, at the same level or another" {
  next = sample_screen("    c\ry{sample_home}n")
  expect next.contains("Clerk, day 2") and next.contains("2 questions") and not next.contains("*")
  expect sample_screen("    {sample_home}l").contains("Choose your shift for day 2")
  expect sample_screen("    {sample_home}l3").contains("Manager, day 2")
}

test "in a small window, the game waits and only q works" {
  var player = Player(goggles_day())
  player.session.resize((79, 24))
  _ = player.press("    a\ryh{sample_home}")
  player.session.resize((80, 24))
  expect player.screen() == sample_screen("") and not player.session.has_quit()

  player.session.resize((80, 23))
  _ = player.press("q")
  expect player.session.has_quit()
}

// Pins, and crossings in pencil, played by their keys.
import extra/term_ui as ui
import ../keys { down, escape, left, right, up }
import ../player { hear_day, sample_screen, start_day }
import ../samples { unmarked_evening }
import ../screen_reader { bags_in_row, words_in_row }

test "a pin shows what would follow from it, and leaves the evidence alone" {
  screen = sample_screen("    c")
  expect words_in_row(screen, "Sunset bar") == "▸18:30 Sunset bar [bC*] DE [Bc] A DE"
  expect words_in_row(screen, "Evening") == "Evening bC DE Bc A DE"
  expect screen.contains("4 possibilities, 2 questions")
  expect screen.contains("If your pins are right, that leaves 2 possibilities.")
  expect sample_screen("    {each("cc", "Cx")}") == sample_screen("    {right}{left}")
}

test "without pencil, u and p do nothing" {
  expect sample_screen("    c{each("u", "p")}") == sample_screen("    c")
  expect sample_screen("u") == sample_screen("")
}

test "a pin that can't be right says why" {
  expect sample_screen("    e")
    .contains("Ada can't have the encyclopedia here. The clues rule it out.")
  expect sample_screen("    c{right}{right}c")
    .contains("castanets here if your other pins are right.")
}

test "a remark or an answer knocks out a wrong pin, and leaves a right one" {
  expect sample_screen(" a ").contains("That knocks out 1 pin.")
  expect sample_screen("    c\ry").contains("That knocks out 1 pin.")
  expect words_in_row(sample_screen(" d "), "Shuttle") == "8:30 Shuttle [D*] ┼ ┼ [A] │"
}

test "a pin that the last scene knocks out is reported before the day's outlook" {
  var player = start_day(:trainee, 14)
  expect ui.highlighted_text(player.press("    e")).trim() == "[acE*]"
  expect player.cursor() == "Lunch Cleo"
  screen = player.screen(down)
  expect words_in_row(screen, "▸").contains("Spa")
    and words_in_row(screen, "Evening") == "Evening D E AC AC B"
  expect words_in_row(screen, "knocks")
    .starts_with("That knocks out 1 pin. That's the whole day. It could have ended in 2 ways.")
}

test "a pin on a guest who wasn't in the mix-up shows without brackets, and outlasts the help" {
  var player = hear_day(:trainee, 1)
  screen = player.screen("{right}{right}a{up}")
  expect words_in_row(screen, "Spa") == "16:15 Spa │ [aE] ┼ Ae* [B]”"
  expect words_in_row(screen, "Evening") == "Evening D aE C Ae B"
  expect player.screen("?").contains("How to play") and player.screen("?") == screen
}

test "a crossing shows at its mix-up, and u undoes each change" {
  var player = hear_day(:trainee, 1, in_pencil: true)
  one = player.at("Lunch", :cleo, "a")
  expect bags_in_row(one, "Shuttle") == "AC ┼ aC │ │"
    and bags_in_row(one, "Evening") == "ACDE ABCDE C ACDE ABCDE"
  both = player.at("Shuttle", :ada, "c")
  expect bags_in_row(both, "Evening") == "ADE ABDE C ADE ABDE" and both.contains("x to remove all")
  expect bags_in_row(player.screen("s"), "Could have") == "ADE ABDE C ADE ABDE"
  _ = player.screen(escape)
  cleared = player.screen("x")
  expect bags_in_row(cleared, "Shuttle") == "AC B AC D E"
    and bags_in_row(cleared, "Evening") == unmarked_evening
  expect player.screen("u") == both
  expect bags_in_row(player.screen("u"), "Shuttle") == "AC B aC D E"
  expect bags_in_row(player.at("Lunch", :cleo, "A"), "Evening") == unmarked_evening
  expect player.screen("uuu").contains("no change to your crossings to undo")
}

test "a crossing is accepted whether right or wrong, and a refusal says why" {
  var player = hear_day(:trainee, 1, in_pencil: true)
  expect player.at("Pool", :ben, "b").contains("Ben has had no mix-up by then")
  expect player.at("Shuttle", :cleo, "e").contains("Cleo's cell has no E")
  emptied = player.screen("ac")
  expect bags_in_row(emptied, "Shuttle") == "AC B ac? D E"
  expect bags_in_row(emptied, "Evening") == "ACDE ABCDE ? ACDE ABCDE"
}

test "u never takes back a scene, a question or a hint" {
  var player = hear_day(:trainee, 1, in_pencil: true)
  _ = player.screen("h")
  _ = player.at("Breakfast", :dev, "a\ry")
  before = player.game()
  _ = player.screen("uuu")
  expect player.game().knowledge() == before.knowledge() and player.game().hints == before.hints
  expect before.hints.size == 1 and before.knowledge().questions_left == 0
  expect bags_in_row(player.screen(), "Evening") == unmarked_evening
}

// Choosing rooms at the desk and sending the owners, played by their keys.
import ../hands { catalog }
import ../keys { down, escape, room_keys, sample_home, up }
import ../player { Player, hear_day, sample_screen }
import ../samples { goggles_day }
import ../screen_reader { line_with, words_in_row }

test "the desk opens only in the evening, and can be left again" {
  expect sample_screen("   s").contains("The desk opens in the evening.")
  expect words_in_row(sample_screen("    s4"), "Ada wants")
    == "Ada wants the alarm clock (A) Room 104, Dev's"
  expect sample_screen("    s4{escape}").contains("Sunset bar")
}

test "the desk won't send an owner nowhere, or two to one room" {
  expect sample_screen("    s4135\r").contains("Eva still needs a room")
  expect sample_screen("    s41355\r").contains("Room 105 has only one bag")
}

test "the arrows go back to an owner, whose room can be changed" {
  var player = Player(goggles_day())
  expect player.press("    s42351{up}2{down}1\r").text().contains("Five bags home")
}

test "the cursor wraps round the owners, and their rooms are kept when she leaves the desk" {
  var player = hear_day(:trainee, 1)
  screen = player.screen("s{up}4")
  expect line_with(screen, "Eva wants").contains("Room 104")
  expect line_with(screen, "▸").contains("Ada wants")
  expect player.screen("\r").contains("Ada still needs a room to go to.")

  again = player.screen("25{escape}s")
  expect line_with(again, "▸").contains("Ada wants") and player.game().notice == ""
  for (name, room) in [
    ("Ada", "102"),
    ("Ben", "105"),
    ("Cleo", "___"),
    ("Dev", "___"),
    ("Eva", "104"),
  ] {
    expect line_with(again, "{name} wants").contains("Room {room}")
  }
}

test "of the 120 ways to fill in the desk, only the true one earns a star" {
  (puzzle, guess) = (goggles_day(), each(catalog.all))
  evening = puzzle.truth[4]
  var player = Player(puzzle)
  screen = player.press("    s{room_keys(guess)}\r").text()
  expect screen.count("★") == if guess == evening { 1 } else { 0 }
  for owner in Guest.all {
    is_home = guess.holder_of(owner.own_bag) == evening.holder_of(owner.own_bag)
    expect screen.contains("{if is_home { "✓" } else { "✗" }} {owner.first_name} ")
  }
}

test "nothing can be changed once the owners are sent" {
  expect sample_screen("    s41325\r{escape}{sample_home}") == sample_screen("    s41325\r")
}

// Reads the desk and the verdict back.
import ./chart_reader { Reading }
import ./day { Scene }
import ./hands { catalog }
import ./keys { down, escape, room_keys, up }
import ./player { Player, hear_day }
import ./puzzle { Allowance, Level, Puzzle }
import ./samples { day_at, goggles_day }
import ./screen_reader { bags_in_row, line_with }

test "of the 120 ways to fill in the desk, only the true one earns a star" {
  (puzzle, guess) = (goggles_day(), each(catalog.all))
  evening = puzzle.truth[4]
  var player = Player(puzzle)
  screen = player.press("    s{room_keys(guess)}\r").text()
  expect screen.count("★") == if guess == evening { 1 } else { 0 }
  for owner in Guest.all {
    is_home = guess.holder_of(owner.own_bag) == evening.holder_of(owner.own_bag)
    expect screen.contains("{if is_home { "✓" } else { "✗" }} {owner.first_name} ")
  }
}

test "the arrows go back to an owner, whose room can be changed" {
  var player = Player(goggles_day())
  expect player.press("    s42351{up}2{down}1\r").text().contains("Five bags home")
}

test "the cursor wraps round the owners, and their rooms are kept when she leaves the desk" {
  var player = hear_day(:trainee, 1)
  screen = player.screen("s{up}4")
  expect line_with(screen, "Eva wants").contains("Room 104")
  expect line_with(screen, "▸").contains("Ada wants")
  expect player.screen("\r").contains("Ada still needs a room to go to.")

  again = player.screen("25{escape}s")
  expect line_with(again, "▸").contains("Ada wants") and player.game().notice == ""
  for (name, room) in [
    ("Ada", "102"),
    ("Ben", "105"),
    ("Cleo", "___"),
    ("Dev", "___"),
    ("Eva", "104"),
  ] {
    expect line_with(again, "{name} wants").contains("Room {room}")
  }
}

test "the desk shows what could be so, and the replay what was" {
  puzzle = day_at(each(Level.all))
  var player = Player(puzzle)
  desk_rows =
    player.press("{" ".repeat(puzzle.level.meetings)}abcdes").text().lines().map(row => copy row)
  scenes = puzzle.scenes
  possible = Reading {
    header: desk_rows[2],
    scenes,
    stories: ledger.stories(scenes),
    marks: player.game().marks,
  }

  possible.expect_summary_row(desk_rows[4])

  screen = player.press("12345\r").text()
  rows = screen.lines()
  replay = Reading { header: rows[1], scenes, stories: [puzzle.truth] }
  for moment in 0..scenes.size { replay.expect_scene_row(rows[2 + moment], moment, false) }
  replay.expect_summary_row(rows[2 + scenes.size])
}

test "an owner whose bag went astray and came back didn't have it all along" {
  arrival = Hands.on_arrival()
  scenes: List<Scene> = [
    Scene { place: :check_in, party: [] },
    Scene { place: :pool, party: [:ada, :ben], clues: [:holds(:ada, :binoculars)] },
    Scene { place: :lunch, party: [:ada, :ben] },
  ]
  truth: List<Hands> = [arrival, Hands { ..arrival, ada: :binoculars, ben: :alarm_clock }, arrival]
  puzzle = Puzzle.checked(:trainee, 1, scenes, truth) else panic("it's not fair")
  var player = Player(puzzle)
  screen = player.press("  s12345\r").text()
  expect screen.contains("Ada goes back to 101. The alarm clock had already come home.")
  expect screen.contains("Cleo goes back to 103, and had the castanets all along.")
}

fn marked_owners(screen: Str) -> List<Guest> {
  Guest.all.filter(owner => line_with(screen, "{owner.first_name} wants").contains("ruled out"))
}

fn could_have(screen: Str) -> Text { bags_in_row(screen, "Could have") }

test "rooms that a later answer rules out are marked, and stay as she chose them" {
  var player = hear_day(:trainee, 1)
  expect marked_owners(player.screen("s45312")) == []
  _ = player.press(escape)
  screen = player.at("Breakfast", :dev, "\rys")
  expect could_have(screen) == "D A C E B" and marked_owners(screen) == [:ada, :eva]
  expect line_with(screen, "Ada wants").contains("Room 104, Dev's  ruled out")
  expect line_with(screen, "Eva wants").contains("Room 102, Ben's  ruled out")

  var hasty = Player { app: player.app }
  expect hasty.screen("\r").contains("☆☆☆ 2 guests are coming back")
  expect marked_owners(player.screen("25314")) == []
  expect player.screen("\r").contains("★★★")
}

test "a room that only her pins rule out isn't marked" {
  var player = hear_day(:trainee, 1)
  screen = player.at("Spa", :ben, "as45312")
  expect could_have(screen) == "D Ae C aE B" and marked_owners(screen) == []
  expect marked_owners(player.screen("1")) == [:ada]
}

test "in pencil, the marks go by her crossings, right or wrong, and not by the clues" {
  var player = hear_day(:trainee, 1, in_pencil: true)
  expect marked_owners(player.at("Breakfast", :dev, "\rys45312")) == []
  _ = player.press(escape)
  expect marked_owners(player.at("Lunch", :dev, "es25314")) == [:eva]
  verdict = player.screen("\r")
  expect verdict.contains("★★★") and verdict.contains("You crossed out E for Dev at 12:00")
}

test "whatever is pressed, a room is marked exactly when its cell lacks the owner's bag" (
  level: Level,
  allowance: Allowance?,
  in_pencil: Bool,
  choices: [u8; 20],
) {
  set_time_limit(120s)
  puzzle = day_at(level).with_allowance(allowance)
  var player = Player(puzzle, in_pencil)
  player.play_to_the_evening(choices)
  _ = player.press("s")
  for host in Guest.all {
    screen = player.screen("{host.room - 100}".repeat(Guest.all.size))
    cell = could_have(screen).upper_ascii().words().list()[Int(host)]
    marked = marked_owners(screen)
    expect marked == Guest.all.filter(owner => not cell.contains("{owner.own_bag.letter}"))
    really_there = ledger.ending(puzzle.truth).bag_of(host)
    expect in_pencil or marked.all(owner => owner.own_bag != really_there)
  }
}

test "an owner who has no room yet has no mark" {
  var player = hear_day(:trainee, 1, in_pencil: each(false, true))
  expect not player.screen("s").contains("ruled out")
}

// Reads the desk, with its marks on rooms, and then the verdict.
import ./chart_reader { Reading }
import ./day { Scene }
import ./keys { escape, sample_home, trainee_home }
import ./player { Player, hear_day, sample_screen }
import ./puzzle { Allowance, Level, Puzzle }
import ./samples { day_at }
import ./screen_reader { bags_in_row, line_with, words_in_row }

test "the desk shows what could be so, and the replay what was" {
  puzzle = day_at(each(Level.all))
  var player = Player(puzzle)
  desk_rows =
    player.press("{" ".repeat(puzzle.level.meetings)}abcdes").text().lines().map(row => copy row)
  scenes = puzzle.scenes
  possible = Reading {
    header: desk_rows[2],
    scenes,
    stories: ledger.stories(scenes),
    marks: player.game().marks,
  }

  possible.expect_summary_row(desk_rows[4])

  screen = player.press("12345\r").text()
  rows = screen.lines()
  replay = Reading { header: rows[1], scenes, stories: [puzzle.truth] }
  for moment in 0..scenes.size { replay.expect_scene_row(rows[2 + moment], moment, false) }
  replay.expect_summary_row(rows[2 + scenes.size])
}

fn marked_owners(screen: Str) -> List<Guest> {
  Guest.all.filter(owner => line_with(screen, "{owner.first_name} wants").contains("ruled out"))
}

fn could_have(screen: Str) -> Text { bags_in_row(screen, "Could have") }

test "rooms that a later answer rules out are marked, and stay as she chose them" {
  var player = hear_day(:trainee, 1)
  expect marked_owners(player.screen("s45312")) == []
  _ = player.press(escape)
  screen = player.at("Breakfast", :dev, "\rys")
  expect could_have(screen) == "D A C E B" and marked_owners(screen) == [:ada, :eva]
  expect line_with(screen, "Ada wants").contains("Room 104, Dev's  ruled out")
  expect line_with(screen, "Eva wants").contains("Room 102, Ben's  ruled out")

  var hasty = Player { app: player.app }
  expect hasty.screen("\r").contains("☆☆☆ 2 guests are coming back")
  expect marked_owners(player.screen("25314")) == []
  expect player.screen("\r").contains("★★★")
}

test "a room that only her pins rule out isn't marked" {
  var player = hear_day(:trainee, 1)
  screen = player.at("Spa", :ben, "as45312")
  expect could_have(screen) == "D Ae C aE B" and marked_owners(screen) == []
  expect marked_owners(player.screen("1")) == [:ada]
}

test "in pencil, the marks go by her crossings, right or wrong, and not by the clues" {
  var player = hear_day(:trainee, 1, in_pencil: true)
  expect marked_owners(player.at("Breakfast", :dev, "\rys45312")) == []
  _ = player.press(escape)
  expect marked_owners(player.at("Lunch", :dev, "es25314")) == [:eva]
  verdict = player.screen("\r")
  expect verdict.contains("★★★") and verdict.contains("You crossed out E for Dev at 12:00")
}

test "whatever is pressed, a room is marked exactly when its cell lacks the owner's bag" (
  level: Level,
  allowance: Allowance?,
  in_pencil: Bool,
  choices: [u8; 20],
) {
  set_time_limit(120s)
  puzzle = day_at(level).with_allowance(allowance)
  var player = Player(puzzle, in_pencil)
  player.play_to_the_evening(choices)
  _ = player.press("s")
  for host in Guest.all {
    screen = player.screen("{host.room - 100}".repeat(Guest.all.size))
    cell = could_have(screen).upper_ascii().words().list()[Int(host)]
    marked = marked_owners(screen)
    expect marked == Guest.all.filter(owner => not cell.contains("{owner.own_bag.letter}"))
    really_there = ledger.ending(puzzle.truth).bag_of(host)
    expect in_pencil or marked.all(owner => owner.own_bag != really_there)
  }
}

test "an owner who has no room yet has no mark" {
  var player = hear_day(:trainee, 1, in_pencil: each(false, true))
  expect not player.screen("s").contains("ruled out")
}

test "the verdict replays what really happened" {
  screen = sample_screen("    {sample_home}")
  expect words_in_row(screen, "Lunch") == "12:00 Lunch │ [E] ┼ ┼ [D]"
  expect screen.contains("✓ Ada knocks at 104, and Dev hands over the alarm clock.")
  expect screen.contains("✓ Cleo goes back to 103, and had the castanets all along.")
  expect screen.contains("a lucky guess")
}

test "an owner who's sent to the wrong room is told where the bag was" {
  screen = sample_screen("    s41325\r")
  expect screen.contains("✗ Dev finds the encyclopedia in 102, and should have tried 105.")
  expect screen.contains("2 guests are coming back")
}

test "an owner whose bag went astray and came back didn't have it all along" {
  arrival = Hands.on_arrival()
  scenes: List<Scene> = [
    Scene { place: :check_in, party: [] },
    Scene { place: :pool, party: [:ada, :ben], clues: [:holds(:ada, :binoculars)] },
    Scene { place: :lunch, party: [:ada, :ben] },
  ]
  truth: List<Hands> = [arrival, Hands { ..arrival, ada: :binoculars, ben: :alarm_clock }, arrival]
  puzzle = Puzzle.checked(:trainee, 1, scenes, truth) else panic("it's not fair")
  var player = Player(puzzle)
  screen = player.press("  s12345\r").text()
  expect screen.contains("Ada goes back to 101. The alarm clock had already come home.")
  expect screen.contains("Cleo goes back to 103, and had the castanets all along.")
}

test "the verdict names the first crossing of a bag that the guest really had" {
  var player = hear_day(:trainee, 1, in_pencil: true)
  _ = player.at("Spa", :eva, "b")
  _ = player.at("Shuttle", :cleo, "c")
  (rooms, stars) = each((trainee_home, 1), ("s12345\r", 0))
  verdict = player.screen(rooms)
  expect verdict.count("★") == stars and verdict.contains("lucky guess") == (stars == 1)
  expect verdict.contains("You crossed out C for Cleo at 8:30, but Cleo really had it.")
  expect verdict.count("crossed out") == 1 and verdict.contains("day 1, in pencil")
  expect bags_in_row(verdict, "Evening") == "D A C E B"
}

test "the verdict passes over a crossing that was removed, or that was a right guess" {
  var player = hear_day(:trainee, 1, in_pencil: true)
  _ = player.at("Shuttle", :cleo, "cc")
  _ = player.at("Breakfast", :dev, "a")
  expect not player.screen(trainee_home).contains("crossed out")
}

// Reads the desk and the verdict back.
import ./chart_reader { Reading }
import ./day { Scene }
import ./hands { catalog }
import ./player { Player, day_at }
import ./puzzle { Level, Puzzle }
import ./samples { goggles_day }

// Returns the keys that would send each owner to their bag, if the day had ended like this.
fn room_keys(evening: Hands) -> Text {
  Guest.all.map(owner => "{evening.holder_of(owner.own_bag).room - 100}").join("")
}

test "of the 120 ways to fill in the desk, only the true one earns a star" {
  (puzzle, guess) = (goggles_day(), each(catalog.all))
  evening = puzzle.truth[4]
  var player = Player { app: App(puzzle) }
  screen = player.press("    s{room_keys(guess)}\r").text()
  expect screen.count("★") == if guess == evening { 1 } else { 0 }
  for owner in Guest.all {
    is_home = guess.holder_of(owner.own_bag) == evening.holder_of(owner.own_bag)
    expect screen.contains("{if is_home { "✓" } else { "✗" }} {owner.first_name} ")
  }
}

test "only a hint that points to a question costs a star" {
  (keys, stars) = each(("h    \ry\x1b[A\x1b[C\ryh", 3), ("    h\ryh\ry", 2), ("    h\ry", 1))
  var player = Player { app: App(goggles_day()) }
  expect player.press("{keys}s41352\r").text().count("★") == stars
}

test "the arrows go back to an owner, whose room can be changed" {
  var player = Player { app: App(goggles_day()) }
  expect player.press("    s42351\x1b[A2\x1b[B1\r").text().contains("Five bags home")
}

test "the desk shows what could be so, and the replay what was" {
  puzzle = day_at(each(Level.all))
  var player = Player { app: App(puzzle) }
  desk_rows =
    player.press("{" ".repeat(puzzle.level.meetings)}abcdes").text().lines().map(row => copy row)
  scenes = puzzle.scenes
  possible = Reading {
    header: desk_rows[2],
    scenes,
    stories: ledger.stories(scenes),
    pinned: player.app.pinned,
  }

  possible.expect_summary_row(desk_rows[4])

  screen = player.press("12345\r").text()
  rows = screen.lines()
  replay = Reading { header: rows[1], scenes, stories: [puzzle.truth] }
  for moment in 0..scenes.size { replay.expect_scene_row(rows[2 + moment], moment, false) }
  replay.expect_summary_row(rows[2 + scenes.size])
}

test "an owner whose bag went astray and came back didn't have it all along" {
  arrival = Hands.on_arrival()
  scenes: List<Scene> = [
    Scene { place: :check_in, party: [] },
    Scene { place: :pool, party: [:ada, :ben], clues: [:holds(:ada, :binoculars)] },
    Scene { place: :lunch, party: [:ada, :ben] },
  ]
  truth: List<Hands> = [arrival, Hands { ..arrival, ada: :binoculars, ben: :alarm_clock }, arrival]
  puzzle = Puzzle.checked(:trainee, 1, scenes, truth) else panic("it's not fair")
  var player = Player { app: App(puzzle) }
  screen = player.press("  s12345\r").text()
  expect screen.contains("Ada goes back to 101. The alarm clock had already come home.")
  expect screen.contains("Cleo goes back to 103, and had the castanets all along.")
}

// Reads the whole main screen back, on generated days.
import ./cast { Guest }
import ./chart_reader { Reading }
import ./day { hands_before }
import ./english
import ./keys { right, typing, up }
import ./player { Player, sample_screen, start_day }
import ./puzzle { Allowance, Level }
import ./samples { day_at }
import ./screen_reader { words_in_row }

fn guests_named_in(text: Str) -> List<Guest> {
  Guest.all.filter(guest => text.contains(guest.first_name))
}

fn count_endings(stories: [Story]) -> Size {
  Set.of(stories.map(story => story[story.size - 1])).size
}

fn expect_true_screen(game: Game, screen: Str) {
  (puzzle, heard) = (game.inquiry.puzzle, game.inquiry.heard)
  rows = screen.lines()
  stories = ledger.stories(heard)
  expect rows[0].contains("in pencil") == game.is_in_pencil()
  if game.is_in_pencil() {
    expect not screen.contains("possibilit")
  } else {
    expect rows[0].contains(" {count_endings(stories)} possibilit")
  }

  expect rows[0].contains(
    " {(puzzle.allowance else puzzle.level.usual_questions) - game.inquiry.asked.size} question"
  )
  if screen.contains("could have ended in") {
    expect screen.contains("ended in {count_endings(stories)} ways")
  }

  if screen.contains("Only one ending") { expect count_endings(stories) == 1 }

  reading = Reading { header: rows[1], scenes: heard, stories, marks: game.marks }
  for moment in 0..heard.size {
    reading.expect_scene_row(rows[2 + moment], moment, moment == game.moment)
  }

  for moment in heard.size..puzzle.scenes.size {
    setting = words.setting(puzzle.scenes[moment].place)
    expect rows[2 + moment].trim() == "{setting.time} {setting.title}"
  }

  below = rows[2 + puzzle.scenes.size..]
  expect below[0].contains("Evening") == (heard.size == puzzle.scenes.size)
  reading.expect_summary_row(below[0])

  // The report names who met, and has a line for each clue, which is true of what happened.
  scene = heard[game.moment]
  expect guests_named_in(below[2]) == scene.party
  quotations = below.filter(row => row.contains("“"))
  expect quotations.size == scene.clues.size
  for i, row in quotations {
    statement =
      english.understand(row.trim().cut_text(" (").0, hands_before(puzzle.truth, game.moment))
    expect statement.guest == scene.clues[i].subject()
      and statement.is_true(puzzle.truth[game.moment])
  }

  // The offer of a question lists every answer that it could get, or in pencil the whole party.
  if game.mode is :confirming {
    offer = below.first_where(row => row.contains("It was ")) else panic("no answers in {screen}")
    givers = Guest.all.filter(giver => stories.any(story => {
      hands_before(story, game.moment).bag_of(giver) == story[game.moment].bag_of(game.guest)
    }))

    expect guests_named_in(offer) == if game.is_in_pencil() { scene.party } else { givers }
  }

  is_offer = game.mode is :confirming
  is_settled = heard.size == puzzle.scenes.size and count_endings(stories) == 1
  expect screen.contains("An extra question rules out three stars.")
    == (is_offer and game.inquiry.asked.size + 1 > puzzle.level.usual_questions)
  expect screen.contains("The ending is already settled.")
    == (is_offer and is_settled and not game.is_in_pencil())
}

test "the screen is true at each scene, hint and answer" {
  puzzle = day_at(each(Level.all))
  expect puzzle.scenes.any(scene => scene.party.size == 3)
  var player = Player(puzzle)
  for key in "x{" ".repeat(puzzle.level.meetings)}{"h\ry".repeat(puzzle.level.usual_questions)}h".chars {
    screen = player.press("{key}").text()
    expect_true_screen(player.game(), screen)
  }

  expect player.game().notice.contains("Only one ending is left.")
}

test "the screen is true, and fits, if she asks about everybody as the day goes by" {
  (allowance, in_pencil) = (each(1, 2, 9), each(false, true))
  var player = Player(day_at(:manager).with_allowance(allowance), in_pencil)
  for _ in 0..Level.manager.meetings {
    _ = player.press(" ")
    for step in 0..2 * Guest.all.size {
      screen = player.screen(if step % 2 == 0 { "\r" } else { "y{right}" })
      expect_true_screen(player.game(), screen)
      expect screen.contains("q quit") or screen.contains("n never mind")
    }
  }

  expect player.game().inquiry.asked.size == allowance
}

test "whatever is pressed, the screen is true" (
  level: Level,
  allowance: Allowance?,
  in_pencil: Bool,
  head_start: u8,
  choices: [u8; 20],
) {
  set_time_limit(120s)
  var player = Player(day_at(level).with_allowance(allowance), in_pencil)
  _ = player.press(" ".repeat(head_start % 16))
  for choice in choices {
    screen = player.press(typing(choice)).text()
    if player.game().mode is :browsing | :confirming { expect_true_screen(player.game(), screen) }
  }
}

test "a pin's count is of the endings that it leaves, however many stories lead to each" {
  puzzle = day_at(:manager)
  stories = ledger.stories(puzzle.scenes)
  expect count_endings(stories) < stories.size
  var player = Player(puzzle)
  screen = player.press("a{" ".repeat(puzzle.level.meetings)}{up}").text()
  expect screen.contains("that leaves {count_endings(stories)} possibilities")
}

test "a scene shows who met, and what each of them could be holding" {
  screen = sample_screen(" ")
  expect words_in_row(screen, "Shuttle") == "▸ 8:30 Shuttle [AD] B C [AD] E"
  expect screen.contains("Ada and Dev sling their bags") and screen.contains("2 possibilities")
}

test "a remark changes the rows above it and below it" {
  screen = sample_screen("  ")
  expect screen.contains("Ben: “Who put the diving goggles in my bag?” (has D)")
  expect words_in_row(screen, "Shuttle") == "8:30 Shuttle [D] ┼ ┼ [A] │"
  expect words_in_row(sample_screen("    "), "Evening") == "Evening BC DE BC A DE"
}

test "in pencil, the key line has the keys for crossing out, and none for pins" {
  var player = start_day(:trainee, 1, in_pencil: true)
  rest = "a-e cross out  u undo  Enter ask  h hint  s send  ? help  q quit"
  expect player.screen().contains("Space next  {rest}")
  expect player.screen("     ").contains("←↑↓→ move  {rest}")
}

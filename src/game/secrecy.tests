// No screen before the verdict gives away what she hasn't heard. Most of these play the same keys
// on two days that differ only in what's hidden.
import ../day { Clue, Scene }
import ../keys { escape, right, typing }
import ../player { Player, sample_screen }
import ../samples { day_at }
import ../screen_reader { words_in_row }

test "a scene that's still to come gives nothing away" {
  expect words_in_row(sample_screen(" "), "Pool") == "10:30 Pool"
  expect not sample_screen(" ").contains("Ben:")
}

// Returns a day that begins with the same scenes, but in which this story is what happened. Any
// later scenes keep only their places.
fn twin_of(puzzle: Puzzle, story: Story) -> Puzzle {
  var scenes = puzzle.scenes, truth = story
  hands = ledger.ending(story)
  for edit scene in scenes[story.size..] {
    clues = Guest.all.map(guest => Clue.holds(guest, hands.bag_of(guest)))
    scene = Scene { place: scene.place, party: [], clues }
    truth.push(hands)
  }

  Puzzle.checked(puzzle.level, puzzle.number, scenes, truth, puzzle.allowance)
    else panic("it's not fair")
}

// Types the script as far as the verdict, and returns the stories that are left.
fn stories_after(puzzle: Puzzle, script: [Text], in_pencil: Bool = false) -> List<Story> {
  var player = Player(puzzle, in_pencil)
  for typed in script {
    if player.game().mode is not :finished(_, _) { _ = player.press(typed) }
  }

  player.game().inquiry.stories()
}

// Compares each screen before the verdict, down to its colors.
fn expect_same_screens(puzzle: Puzzle, twin: Puzzle, script: [Text], in_pencil: Bool = false) {
  var one = Player(puzzle, in_pencil), other = Player(twin, in_pencil)
  for typed in script {
    (mine, theirs) = (one.press(typed), other.press(typed))
    if one.game().mode is :finished(_, _) { return }
    expect mine.text() == theirs.text()
    expect mine.runs() == theirs.runs()
  }
}

test "whatever is pressed, the screen depends only on what has been heard" (
  level: Level,
  allowance: Allowance?,
  scenes_unheard: u8?,
  story: u8,
  choices: [u8; 20],
) {
  puzzle = day_at(level).with_allowance(allowance)
  head_start = " ".repeat(level.meetings - (scenes_unheard else 0) % level.meetings)
  script = [head_start][..] + choices[..].map(choice => typing(choice))
  possible = stories_after(puzzle, script)
  expect_same_screens(puzzle, twin_of(puzzle, possible[story % possible.size]), script)
}

// A hint, the offer of a question, a pin, the desk and the instructions.
const look_around: List<Text> = ["h", "\r", "n", "abcde", "s", "1\r", escape, "?"]

test "after each answer, the screen is the same for every story that's left" {
  level = each(Level.all)
  (puzzle, answers) = (day_at(level), each(0..=level.usual_questions))
  script = [" ".repeat(level.meetings) + "h\ry".repeat(answers)][..] + look_around
  for story in stories_after(puzzle, script) {
    expect_same_screens(puzzle, twin_of(puzzle, story), script)
  }
}

test "after each scene, the screen gives away nothing of the later ones" {
  puzzle = day_at(:clerk)
  script = [" ".repeat(each(0..puzzle.level.meetings))][..] + look_around
  for story in stories_after(puzzle, script) {
    expect_same_screens(puzzle, twin_of(puzzle, story), script)
  }
}

test "in pencil too, the screen is the same for every story that's left" {
  puzzle = day_at(:clerk)
  ask_all = "       " + "\ry{right}".repeat(5)
  opening: Text = each("   ", "       ", ask_all)
  more_hints: List<Text> = [escape, "h", "uh", "xh"]
  script = [opening][..] + look_around + more_hints
  for story in stories_after(puzzle, script, in_pencil: true) {
    expect_same_screens(puzzle, twin_of(puzzle, story), script, in_pencil: true)
  }
}

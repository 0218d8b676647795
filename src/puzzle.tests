import ./questions { Question }

// Plays out every answer to the first sound question, and returns the most that it comes to ask.
fn most_questions_asked(possible: [Story], allowed: Size) -> Size {
  if ledger.ending_count(possible) == 1 { return 0 }
  question: Question = open_questions(possible)
      .first_where(open => open.is_sound(possible, allowed))
    else panic("no question is sound")
  1
    + (possible
        .map(truth => {
          answer = Clue.took(question.guest, question.answer_in(truth))
          left = possible.filter(
            story => answer.is_true(hands_before(story, question.moment), story[question.moment])
          )
          most_questions_asked(left, allowed - 1)
        })
        .max()
      else panic("no story fits"))
}

test "a day needs all of its questions and no more, whichever story is true" {
  level = each(Level.all)
  puzzle = Puzzle.generate(level, each(1, 2, 3, 4, 5, 999_999))
  possible = ledger.stories(puzzle.scenes)
  expect possible.has(puzzle.truth) and ledger.ending_count(possible) >= level.min_endings
  expect most_questions_asked(possible, level.usual_questions) == level.usual_questions
  open = open_questions(possible)
  expect 2 * open.count(question => question.is_sound(possible, level.usual_questions)) <= open.size
  expect stray_count(ledger.ending(puzzle.truth)) >= 3
}

test "a day runs in order from check-in, by way of the shuttle, the pool and lunch" {
  level = each(Level.all)
  scenes = Puzzle.generate(level, each(1..=3)).scenes
  places = scenes.map(scene => scene.place)
  expect scenes.size == level.meetings + 1 and scenes[0] == Scene { place: :check_in, party: [] }
  expect every i in 1..places.size { Int(places[i - 1]) < Int(places[i]) }
  expect places.has(:shuttle) and places.has(:pool) and places.has(:lunch)
  expect scenes[1..].all(scene => 2 <= Set.of(scene.party).size <= 3 and scene.clues.size <= 2)
}

test "a day's number always gives the same day" {
  expect Puzzle.generate(:clerk, 7) == Puzzle.generate(:clerk, 7)
  expect Puzzle.generate(:clerk, 7).scenes != Puzzle.generate(:clerk, 8).scenes
}

test "the check refuses a lying witness, and a day that takes luck" {
  unmixed: Story = [Hands.on_arrival()]
  pair = Scene { place: :pool, party: [:ada, :ben] }
  trio = Scene { place: :pool, party: [:ada, :ben, :eva] }
  expect Puzzle.checked(:trainee, 1, [pair], unmixed) is not none
  expect Puzzle.checked(:trainee, 1, [Scene { ..pair, clues: [:switched(:ada)] }], unmixed) is none
  expect Puzzle.checked(:trainee, 1, [trio], unmixed) is none
  expect Puzzle.checked(:clerk, 1, [trio], unmixed) is not none
}

test "every remark is news, even beside the others in its scene" {
  scenes = Puzzle.generate(:manager, each(41, 42, 43)).scenes
  for moment, scene in scenes {
    for remark in scene.clues {
      without = Scene { ..scene, clues: scene.clues.filter(other => other != remark) }
      expect ledger.stories(scenes[..moment] + [without]).size
        > ledger.stories(scenes[..moment + 1]).size
    }
  }
}

test "with at least the usual number of questions, the day is just as it was" {
  usual = Puzzle.generate(each(Level.all), 1)
  expect usual.with_allowance(none) == usual
  for allowed in usual.level.usual_questions..=9 {
    puzzle = usual.with_allowance(allowed)
    expect puzzle.questions_allowed() == allowed
    expect puzzle.scenes == usual.scenes and puzzle.truth == usual.truth
  }
}

test "with fewer questions, the day gains answers that make them just enough" {
  (level, allowed) = each((Level.clerk, 1), (Level.manager, 1), (Level.manager, 2))
  usual = Puzzle.generate(level, each(1, 2, 3, 4, 5, 999_999))
  puzzle = usual.with_allowance(allowed)
  expect puzzle.questions_allowed() == allowed and puzzle.truth == usual.truth
  expect puzzle == usual.with_allowance(allowed)
  expect usual.scenes == puzzle.scenes.map(scene => {
    Scene { ..scene, clues: scene.clues.filter(clue => clue is not :took(_, _)) }
  })

  possible = ledger.stories(puzzle.scenes)
  expect possible.has(puzzle.truth) and most_questions_asked(possible, allowed) == allowed
}

test "the check goes by the allowance, and one answer leaves a trio needing one question" {
  trio = Scene { place: :pool, party: [:ada, :ben, :eva] }
  usual = Puzzle.checked(:clerk, 1, [trio], [Hands.on_arrival()]) else panic("it's not fair")
  expect Puzzle.checked(:clerk, 1, [trio], usual.truth, allowance: 1) is none
  expect ledger.stories(usual.with_allowance(1).scenes).size == 2
}

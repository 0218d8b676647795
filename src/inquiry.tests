import ./samples { goggles_day, whole_day }

test "a remark counts only once it has been heard" {
  var inquiry = Inquiry(goggles_day())
  inquiry.hear_next_scene()
  expect ledger.possible_bags(inquiry.stories(), 1, :ada) == [:alarm_clock, :goggles]
  expect inquiry.advice() == :hear_the_rest
  inquiry.hear_next_scene()
  expect ledger.possible_bags(inquiry.stories(), 1, :ada) == [:goggles]
}

test "each answer is true, and narrows the endings" {
  var inquiry = whole_day(goggles_day())
  expect ledger.ending_count(inquiry.stories()) == 4
  inquiry.ask(Question { moment: 3, guest: :eva })
  expect inquiry.heard[3].clues == [:took(:eva, :ben)] and inquiry.questions_left() == 1
  inquiry.ask(Question { moment: 4, guest: :ada })
  expect inquiry.heard[4].clues == [:took(:ada, :ada)] and inquiry.advice() == :settled
  expect inquiry.stories() == [inquiry.puzzle.truth]
}

test "a question whose answer is known costs nothing" {
  var inquiry = whole_day(goggles_day())
  expect inquiry.ask(Question { moment: 1, guest: :ada }) fails :already_known
  expect inquiry.ask(Question { moment: 3, guest: :cleo }) fails :already_known
  expect inquiry.questions_left() == 2
}

test "a question that's asked too soon may be missed later" {
  var inquiry = Inquiry(goggles_day())
  inquiry.hear_next_scene()
  inquiry.ask(Question { moment: 1, guest: :ada })
  while not inquiry.has_heard_all() { inquiry.hear_next_scene() }
  expect inquiry.advice() == :needs_luck
  inquiry.ask(Question { moment: 3, guest: :ben })
  expect inquiry.ask(Question { moment: 4, guest: :ada }) fails :no_questions_left
}

test "following the advice leaves just the true ending, whichever story is true" {
  (level, number) = (each(Level.all), each(11, 12, 13))
  scenes = Puzzle.generate(level, number).scenes
  for truth in ledger.stories(scenes) {
    var inquiry =
      whole_day(Puzzle.checked(level, number, scenes, truth) else panic("it's not fair"))
    while inquiry.advice() is :ask(question) { inquiry.ask(question) }
    expect inquiry.stories().all(story => ledger.ending(story) == ledger.ending(truth))
  }
}

// The proof covers only the calls that return, so this shows that one does.
expect advice_finds_the_true_ending(goggles_day())

test "she gets as many questions as she chose, whatever the level's usual number" {
  (level, allowed) = each((Level.clerk, 3), (Level.manager, 1), (Level.manager, 4))
  var inquiry = Inquiry(Puzzle.generate(level, 1).with_allowance(allowed))

  // Asking as the day goes by leaves the most in doubt.
  while not inquiry.has_heard_all() {
    inquiry.hear_next_scene()
    while questions.open_questions(inquiry.stories()).first() is some(question) {
      expect inquiry.questions_left() == allowed - inquiry.asked.size
      if inquiry.asked.size == allowed {
        expect inquiry.ask(question) fails :no_questions_left
        return
      }

      inquiry.ask(question)
    }
  }

  panic("the day ran out of questions to ask")
}

test "following the advice finds the true ending, whatever the allowance" {
  usual = Puzzle.generate(each(Level.all), each(11, 12, 13))
  for allowed in 1..=9 {
    expect advice_finds_the_true_ending(usual.with_allowance(allowed))
  }
}

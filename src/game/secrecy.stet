// The proof that nothing the player does gives away what she hasn't heard. Two games that look
// alike still do after any action, however their truths and their later scenes differ, unless a
// witness says something different in them. Nothing in the game calls this.
part of game

pub fn gives_nothing_away(edit one: Game, edit other: Game, action: Action) -> ProofOnly<Bool>
    fails nothing {
  claim result

  spec should_match = look_alike(one, other) and reveals_the_same(one, other, action)
  one.perform(action)
  other.perform(action)

  prove if should_match { one.inquiry.heard == other.inquiry.heard }
  prove if should_match { one.inquiry.asked == other.inquiry.asked }
  prove if should_match { one.marks == other.marks }
  prove if should_match { one.notice == other.notice } by { cases action }
  proof_only(not should_match or look_alike(one, other))
}

// Games that look alike are drawn from the same facts.
pub proof fn screens_are_told_the_same(one: Game, other: Game) {
  require look_alike(one, other)
  require one.inquiry.puzzle.number == other.inquiry.puzzle.number
  require one.inquiry.puzzle.places() == other.inquiry.puzzle.places()
  claim one.knowledge() == other.knowledge()
}

// They're the same, but for their puzzles' truths and what's in their scenes.
spec fn look_alike(one: Game, other: Game) -> Bool {
  (mine, theirs) = (one.inquiry, other.inquiry)
  identical(one, Game { ..other, inquiry: mine })
    and mine.heard == theirs.heard
    and mine.asked == theirs.asked
    and mine.puzzle.level == theirs.puzzle.level
    and mine.puzzle.allowance == theirs.puzzle.allowance
    and mine.puzzle.scenes.size == theirs.puzzle.scenes.size
}

// Three things are meant to tell her something: the next scene, an answer and the verdict.
spec fn reveals_the_same(one: Game, other: Game, action: Action) -> Bool {
  (mine, theirs) = (one.inquiry.puzzle, other.inquiry.puzzle)
  next = one.inquiry.heard.size
  match action {
    :step_forward => one.moment + 1 < next or mine.scenes.get(next) == theirs.scenes.get(next)
    :confirm_question => any answer: Guest {
      questions.is_answer(one.question(), answer, mine.truth)
        and questions.is_answer(one.question(), answer, theirs.truth)
    }
    :send_owners => desk.flaw(one.directions) is not none
    else => true
  }
}

// What the player has heard so far: the scenes that she has watched, and the answers that she got.
// This is the only way that the truth reaches her before the end.
import ./day { Clue, Place, Scene, Story, fits }
import ./ledger
import ./puzzle { DayNumber, Level, Puzzle }
import ./questions { Question, best_question, have_one_ending, is_good_start, is_solvable, left_by }

pub type Inquiry {
  pub readonly puzzle: Puzzle,
  pub readonly heard: List<Scene>,
  pub readonly asked: List<Question>,
}
  claim 0 < @heard.size <= @puzzle.scenes.size
  // Everything that she has heard, remark or answer, is true.
  claim fits(@puzzle.truth[..@heard.size], @heard)
  claim @asked.size <= @puzzle.questions_allowed()

pub type AskRefusal = already_known | no_questions_left

pub fn Inquiry.new(take puzzle: Puzzle) -> Inquiry {
  claim result.asked.is_empty()
  claim result.puzzle == old puzzle and result.heard == result.puzzle.scenes[..1]

  Inquiry { heard: [puzzle.scenes[0]], asked: [], puzzle }
}

// Returns the stories that fit what she has heard.
pub fn Inquiry.stories(self) -> List<Story> {
  claim every story: Story { result.has(story) == fits(story, @heard) }

  // The truth is never ruled out.
  claim result.has(@puzzle.truth[..@heard.size])

  ledger.stories(@heard)
}

pub fn Inquiry.has_heard_all(self) -> Bool { @heard.size == @puzzle.scenes.size }

pub fn Inquiry.questions_left(self) -> Size {
  claim result + @asked.size == @puzzle.questions_allowed()

  @puzzle.questions_allowed() - @asked.size
}

// Returns how many questions she has asked beyond the level's usual number.
pub fn Inquiry.extra_questions(self) -> Size { max(@asked.size - @puzzle.level.usual_questions, 0) }

pub fn Inquiry.is_next_question_extra(self) -> Bool { @asked.size >= @puzzle.level.usual_questions }

// All that the screens are told of a day before the verdict.
pub data Knowledge {
  level: Level,
  number: DayNumber,
  heard: List<Scene>,
  upcoming: List<Place>,
  stories: List<Story>,
  questions_allowed: Size,
  questions_left: Size,
  extra_questions: Size,
}

pub fn Inquiry.knowledge(self) -> Knowledge {
  claim result.heard == @heard
  claim every story: Story { result.stories.has(story) == fits(story, @heard) }

  Knowledge {
    level: @puzzle.level,
    number: @puzzle.number,
    heard: @heard,
    upcoming: @puzzle.places()[@heard.size..],
    stories: @stories(),
    questions_allowed: @puzzle.questions_allowed(),
    questions_left: @questions_left(),
    extra_questions: @extra_questions(),
  }
}

pub fn Inquiry.hear_next_scene(edit self) {
  require not @has_heard_all()
  claim @heard == old @heard + [@puzzle.scenes[old @heard.size]]
  claim @asked == old @asked and @puzzle == old @puzzle

  @heard.push(@puzzle.scenes[@heard.size])
}

pub fn Inquiry.refusal(self, question: Question) -> AskRefusal? {
  require question.moment < @heard.size

  if @questions_left() == 0 { return :no_questions_left }
  if not question.is_open(@stories()) { return :already_known }
  none
}

// Spends a question, and adds its answer to the clues of its scene.
pub fn Inquiry.ask(edit self, question: Question) {
  require question.moment < @heard.size
  claim succeeds == (question.is_open((old self).stories()) and (old self).questions_left() > 0)
  claim if fails { self == old self } else { @asked == old @asked + [question] }
  claim @puzzle == old @puzzle and @heard.size == old @heard.size

  // It counts as an extra one exactly when it was said that it would.
  claim if succeeds {
    (@extra_questions() > (old self).extra_questions()) == (old self).is_next_question_extra()
  }

  // She learns the answer, and nothing else.
  claim if succeeds {
    every moment, scene in old @heard {
      answer: Clue = :took(question.guest, question.answer_in(@puzzle.truth))
      @heard[moment].party == scene.party
        and @heard[moment].place == scene.place
        and @heard[moment].clues
          == if moment == question.moment { scene.clues + [answer] } else { scene.clues }
    }
  }

  // It crosses out just the stories that the search expects it to.
  claim if succeeds {
    every story: Story {
      fits(story, @heard)
        == (fits(story, old @heard)
          and questions.is_answer(question, question.answer_in(@puzzle.truth), story))
    }
  }

  if @refusal(question) is some(reason) { fail reason }
  answer = question.answer_in(@puzzle.truth)
  @heard[question.moment].clues.push(:took(question.guest, answer))
  @asked.push(question)
}

// What to do next. Advice goes by the clues alone, and never looks at the truth.
pub type Advice = hear_the_rest | settled | ask(Question) | needs_luck

pub fn Inquiry.advice(self) -> Advice {
  claim (result is :hear_the_rest) == (not @has_heard_all())
  claim if @has_heard_all() {
    (result is :settled) == have_one_ending(@stories())
      and (result is :needs_luck) == (not is_solvable(@stories(), @questions_left()))
  }

  // The question will be answered, and she'll be able to finish whatever the answer is.
  claim if result is :ask(question) {
    question.moment < @heard.size and is_good_start(question, @stories(), @questions_left())
  }

  // It's never wasted. However few questions would be enough, it can be the first of them.
  claim if result is :ask(question) {
    every allowed: Int {
      if is_solvable(@stories(), allowed) { is_good_start(question, @stories(), allowed) }
    }
  }

  if not @has_heard_all() { return :hear_the_rest }
  possible = @stories()
  if ledger.is_settled(possible) { return :settled }
  best = best_question(possible, @questions_left())
  if best is some(question) { :ask(question) } else { :needs_luck }
}

// Plays a day by following the advice. Nothing has to call this: its claim is the proof that every
// day can be solved without luck, by the same calls that the game makes.
pub fn advice_finds_the_true_ending(puzzle: Puzzle) -> Bool {
  claim result

  var inquiry = Inquiry(puzzle)
  for heard in 1..puzzle.scenes.size {
    invariant inquiry.puzzle == puzzle and inquiry.asked.is_empty()
    invariant inquiry.heard == puzzle.scenes[..heard]

    inquiry.hear_next_scene()
  }

  prove inquiry.heard == puzzle.scenes
  for spent in 0..puzzle.questions_allowed() {
    invariant inquiry.puzzle == puzzle and inquiry.has_heard_all() and inquiry.asked.size == spent
    invariant is_solvable(inquiry.stories(), puzzle.questions_allowed() - spent)

    :ask(question) = inquiry.advice() else break
    spec expected = left_by(question, question.answer_in(puzzle.truth), inquiry.stories())
    prove is_solvable(expected, puzzle.questions_allowed() - spent - 1)
    inquiry.ask(question) catch _ { return false }
    proof questions.order_is_ignored(
      expected,
      inquiry.stories(),
      puzzle.questions_allowed() - spent - 1,
    )
  }

  prove have_one_ending(inquiry.stories())
  inquiry.stories().all(story => ledger.ending(story) == ledger.ending(puzzle.truth))
}

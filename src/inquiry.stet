// What the player has heard so far: the scenes that she has watched, and the answers that she got.
// This is the only way that the truth reaches her before the end.
import ./day { Clue, Scene, Story, fits }
import ./ledger
import ./puzzle { Level, Puzzle }
import ./questions { Question, first_sound_question }

pub type Inquiry {
  pub readonly puzzle: Puzzle,
  pub readonly heard: List<Scene>,
  pub readonly asked: List<Question>,
}
  claim 0 < @heard.size <= @puzzle.scenes.size
  // Everything that she has heard, remark or answer, is true.
  claim fits(@puzzle.truth[..@heard.size], @heard)
  claim @asked.size <= @puzzle.level.questions

pub type AskRefusal = already_known | no_questions_left

pub fn Inquiry.new(take puzzle: Puzzle) -> Inquiry {
  claim result.asked.is_empty()

  Inquiry { heard: [puzzle.scenes[0]], asked: [], puzzle }
}

// Returns the stories that fit what she has heard.
pub fn Inquiry.stories(self) -> List<Story> {
  claim every story: Story { result.has(story) == fits(story, @heard) }

  // The truth is never ruled out.
  claim result.has(@puzzle.truth[..@heard.size])

  ledger.stories(@heard)
}

pub fn Inquiry.has_heard_all(self) -> Bool { @heard.size == @puzzle.scenes.size }

pub fn Inquiry.questions_left(self) -> Size { @puzzle.level.questions - @asked.size }

pub fn Inquiry.hear_next_scene(edit self) {
  require not @has_heard_all()
  claim @heard == old @heard + [@puzzle.scenes[old @heard.size]]
  claim @asked == old @asked and @puzzle == old @puzzle

  @heard.push(@puzzle.scenes[@heard.size])
}

pub fn Inquiry.refusal(self, question: Question) -> AskRefusal? {
  require question.moment < @heard.size

  if not question.is_open(@stories()) { return :already_known }
  if @questions_left() == 0 { return :no_questions_left }
  none
}

// Spends a question, and adds its answer to the clues of its scene.
pub fn Inquiry.ask(edit self, question: Question) {
  require question.moment < @heard.size
  claim succeeds == (question.is_open((old self).stories()) and (old self).questions_left() > 0)
  claim if fails { self == old self } else { @asked == old @asked + [question] }
  claim @puzzle == old @puzzle and @heard.size == old @heard.size

  // She learns the answer, and nothing else.
  claim if succeeds {
    every moment, scene in old @heard {
      answer: Clue = :took(question.guest, question.answer_in(@puzzle.truth))
      @heard[moment].party == scene.party
        and @heard[moment].clues
          == if moment == question.moment { scene.clues + [answer] } else { scene.clues }
    }
  }

  if @refusal(question) is some(reason) { fail reason }
  answer = question.answer_in(@puzzle.truth)
  @heard[question.moment].clues.push(:took(question.guest, answer))
  @asked.push(question)
}

// What to do next. Advice goes by the clues alone, and never looks at the truth.
pub type Advice = hear_the_rest | settled | ask(Question) | needs_luck

pub fn Inquiry.advice(self) -> Advice {
  if not @has_heard_all() { return :hear_the_rest }
  possible = @stories()
  if ledger.is_settled(possible) { return :settled }
  sound = first_sound_question(possible, @questions_left())
  if sound is some(question) { :ask(question) } else { :needs_luck }
}

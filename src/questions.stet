// The questions that the player can ask, and which of them are worth asking.
import ./cast { Guest }
import ./day { Clue, Story, hands_before }
import ./hands { Hands }
import ./ledger { ending, is_settled }

// "In this scene, who had put down the bag that this guest picked up?"
pub data Question { moment: Size, guest: Guest }

pub fn Question.answer_in(self, story: [Hands]) -> Guest {
  require @moment < story.size
  claim hands_before(story, @moment).bag_of(result) == story[@moment].bag_of(@guest)
  claim every answer: Guest { is_answer(self, answer, story) == (answer == result) }

  hands_before(story, @moment).holder_of(story[@moment].bag_of(@guest))
}

// Returns the answers that the question gets in one story or another.
pub fn Question.possible_answers(self, stories: [Story]) -> List<Guest> {
  require every story in stories { @moment < story.size }
  claim every guest: Guest {
    result.has(guest) == any story in stories { @answer_in(story) == guest }
  }

  Guest.all.filter(guest => stories.any(story => @answer_in(story) == guest))
}

// Returns whether there's anything to learn by asking.
pub fn Question.is_open(self, stories: [Story]) -> Bool {
  require every story in stories { @moment < story.size }
  claim result == any one in stories {
    any other in stories { @answer_in(one) != @answer_in(other) }
  }

  claim result == is_in_doubt(self, stories)

  stories.any(story => @answer_in(story) != @answer_in(stories[0]))
}

pub fn open_questions(stories: [Story]) -> List<Question> {
  claim every question: Question { result.has(question) == is_in_doubt(question, stories) }

  first = stories.first() else return []
  var found = List<Question>()
  for moment in 0..first.size {
    for column, guest in Guest.all {
      invariant every seen: Question {
        found.has(seen)
          == ((seen.moment < moment or (seen.moment == moment and Int(seen.guest) < column))
            and is_in_doubt(seen, stories))
      }

      question = Question { moment, guest }
      if question.is_open(stories) { found.push(question) }
    }
  }

  found
}

// Returns whether this many questions are sure to leave one ending, whatever their answers are.
// Each can be chosen after hearing the answer to the one before.
pub fn can_settle(stories: [Story], allowed: Size) -> Bool {
  claim result == is_solvable(stories, allowed)

  is_settled(stories) or first_sound_question(stories, allowed) is not none
}

// Returns the first of the fewest questions that are sure to leave one ending, or none if that
// would take more than are allowed.
pub fn best_question(stories: [Story], allowed: Size) -> Question? {
  proved require not have_one_ending(stories)
  claim (result is not none) == is_solvable(stories, allowed)
  claim if result is some(found) {
    every enough: Int {
      if is_solvable(stories, enough) { is_good_start(found, stories, enough) }
    }
  }

  for too_few in 0..allowed {
    invariant every count: Int {
      if count <= too_few { not is_solvable(stories, count) }
    }

    if first_sound_question(stories, too_few + 1) is some(question) {
      prove every more: Int, answer: Guest {
        if more > too_few { is_solvable(left_by(question, answer, stories), more - 1) }
      } by {
        spare_questions_do_no_harm(left_by(question, answer, stories), too_few, more - 1)
      }

      return question
    }
  }

  none
}

fn first_sound_question(stories: [Story], allowed: Size) -> Question? {
  claim if result is some(found) {
    is_good_start(found, stories, allowed)
  } else {
    every question: Question { not is_good_start(question, stories, allowed) }
  }

  open = open_questions(stories)
  for question in open {
    if question.is_sound(stories, allowed) { return question }
  }

  none
}

// Returns whether the ending is sure to be settled by this many questions, starting with this one.
pub fn Question.is_sound(self, stories: [Story], allowed: Size) -> Bool {
  claim result
    == (allowed > 0
      and every answer: Guest { is_solvable(left_by(self, answer, stories), allowed - 1) })

  prove every answer: Guest {
    if not (any story in stories { is_answer(self, answer, story) }) {
      is_solvable(left_by(self, answer, stories), allowed - 1)
    }
  }

  allowed > 0
    and @possible_answers(stories)
      .all(answer => can_settle(@stories_giving(answer, stories), allowed - 1))
}

pub fn Question.stories_giving(self, answer: Guest, stories: [Story]) -> List<Story> {
  require every story in stories { @moment < story.size }
  claim result == left_by(self, answer, stories)

  stories.filter(story => @answer_in(story) == answer)
}

// What "without luck" means. Either one ending is left, or there's a question to spend that leaves
// the day solvable whoever the witness names.
pub spec fn is_solvable(stories: [Story], allowed: Int) -> Bool {
  have_one_ending(stories)
    or (allowed > 0 and any question: Question {
      is_in_doubt(question, stories)
        and every answer: Guest { is_solvable(left_by(question, answer, stories), allowed - 1) }
    })
}

pub spec fn is_good_start(question: Question, stories: [Story], allowed: Int) -> Bool {
  allowed > 0
    and is_in_doubt(question, stories)
    and every answer: Guest { is_solvable(left_by(question, answer, stories), allowed - 1) }
}

pub spec fn have_one_ending(stories: [Story]) -> Bool {
  every one in stories {
    every other in stories { ending(one) == ending(other) }
  }
}

// The question is about one of the day's scenes, and no answer is certain.
pub spec fn is_in_doubt(question: Question, stories: [Story]) -> Bool {
  (every story in stories { question.moment < story.size }) and every answer: Guest {
    any story in stories { not is_answer(question, answer, story) }
  }
}

pub spec fn left_by(question: Question, answer: Guest, stories: [Story]) -> [Story] {
  stories.filter(story => is_answer(question, answer, story))
}

// This goes by the clue that the witness gives, and not by how the search works answers out.
pub spec fn is_answer(question: Question, answer: Guest, story: [Hands]) -> Bool {
  question.moment < story.size
    and Clue.took(question.guest, answer)
      .is_true(hands_before(story, question.moment), story[question.moment])
}

// It makes no difference how the stories are listed.
pub proof fn order_is_ignored(one: [Story], other: [Story], allowed: Int) {
  require every story: Story { one.has(story) == other.has(story) }
  claim is_solvable(one, allowed) == is_solvable(other, allowed)

  if allowed > 0 {
    prove every question: Question, answer: Guest {
      is_solvable(left_by(question, answer, one), allowed - 1)
        == is_solvable(left_by(question, answer, other), allowed - 1)
    } by {
      order_is_ignored(
        left_by(question, answer, one),
        left_by(question, answer, other),
        allowed - 1,
      )
    }
  }

  prove have_one_ending(one) == have_one_ending(other)
  prove every question: Question { is_in_doubt(question, one) == is_in_doubt(question, other) }
}

pub proof fn spare_questions_do_no_harm(stories: [Story], enough: Int, more: Int) {
  claim if enough <= more and is_solvable(stories, enough) { is_solvable(stories, more) }

  if enough > 0 {
    prove every question: Question, answer: Guest {
      if enough <= more and is_solvable(left_by(question, answer, stories), enough - 1) {
        is_solvable(left_by(question, answer, stories), more - 1)
      }
    } by {
      spare_questions_do_no_harm(left_by(question, answer, stories), enough - 1, more - 1)
    }
  }
}

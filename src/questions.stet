// The questions that the player can ask, and which of them are worth asking.
import ./cast { Guest }
import ./day { Story, hands_before }
import ./hands { Hands }
import ./ledger { is_settled }

// "In this scene, who had put down the bag that this guest picked up?"
pub data Question { moment: Size, guest: Guest }

pub fn Question.answer_in(self, story: [Hands]) -> Guest {
  require @moment < story.size
  claim hands_before(story, @moment).bag_of(result) == story[@moment].bag_of(@guest)

  hands_before(story, @moment).holder_of(story[@moment].bag_of(@guest))
}

// Returns the answers that the question gets in one story or another.
pub fn Question.possible_answers(self, stories: [Story]) -> List<Guest> {
  require every story in stories { @moment < story.size }
  claim every guest: Guest {
    result.has(guest) == any story in stories { @answer_in(story) == guest }
  }

  Guest.all.filter(guest => stories.any(story => @answer_in(story) == guest))
}

// Returns whether there's anything to learn by asking.
pub fn Question.is_open(self, stories: [Story]) -> Bool {
  require every story in stories { @moment < story.size }
  claim result == any one in stories {
    any other in stories { @answer_in(one) != @answer_in(other) }
  }

  stories.any(story => @answer_in(story) != @answer_in(stories[0]))
}

pub fn open_questions(stories: [Story]) -> List<Question> {
  first = stories.first() else return []
  var found = List<Question>()
  for moment in 0..first.size {
    for guest in Guest.all {
      question = Question { moment, guest }
      if question.is_open(stories) { found.push(question) }
    }
  }

  found
}

// Returns whether this many questions are sure to leave one ending, whatever their answers are.
// Each can be chosen after hearing the answer to the one before.
pub fn can_settle(stories: [Story], allowed: Size) -> Bool {
  is_settled(stories)
    or open_questions(stories).any(question => question.is_sound(stories, allowed))
}

// Returns whether the ending is sure to be settled by this many questions, starting with this one.
pub fn Question.is_sound(self, stories: [Story], allowed: Size) -> Bool {
  allowed > 0 and @possible_answers(stories).all(answer => {
    can_settle(stories.filter(story => @answer_in(story) == answer), allowed - 1)
  })
}

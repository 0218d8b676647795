// Finds the fewest clues that rule a bag out of a cell. It lists every story that could have
// happened if nobody had spoken, and looks for clues that refute all those with the bag there.
import ./day { Clue, Scene, Story, fits, hands_before }
import ./hands { Hands }
import ./ledger
import ./pencil { Crossing, comes_before, denies }

// A clue, with the scene that it's about.
pub data Citation { moment: Size, clue: Clue }

// These clues are enough by themselves to justify this crossing.
pub data Grounds { crossing: Crossing, cited: List<Citation> }

// Returns the crossing that the fewest clues justify, and those clues in the order of the day. Ties
// go by reading order. All the clues together have to justify one of them.
pub fn simplest(scenes: [Scene], crossings: [Crossing]) -> Grounds {
  claim crossings.has(result.crossing) and are_grounds(result.cited, result.crossing, scenes)
  claim every other in crossings {
    every cited: List<Citation> {
      if are_grounds(cited, other, scenes) {
        result.cited.size < cited.size
          or (result.cited.size == cited.size and not comes_before(other, result.crossing))
      }
    }
  }

  clues = citations(scenes)
  in_order = crossings.sorted_by(crossing => crossing.reading_order())
  var stories = ledger.stories(without_clues(scenes))

  // This order only makes the search quick: a story that few clues refute leaves few to try.
  stories.sort_by_int(story => clues.count(clue => not clue.is_true_in(story)))
  prove every story: Story { stories.has(story) == could_happen(story, scenes) }
  prove every other: Crossing, cited: List<Citation> {
    are_grounds(cited, other, scenes)
      == (refute(cited, other, stories) and every clue in cited { clues.has(clue) })
  }

  for size in 0..clues.size + 1 {
    invariant every other in in_order {
      every cited: List<Citation> {
        if are_grounds(cited, other, scenes) { cited.size >= size }
      }
    }

    for tried, crossing in in_order {
      invariant every other in in_order[..tried] {
        every cited: List<Citation> {
          if are_grounds(cited, other, scenes) { cited.size > size }
        }
      }

      if completed([], size, crossing, clues, stories) is some(cited) {
        return Grounds { crossing, cited: cited.sorted_by(clue => clue.moment) }
      }
    }
  }

  panic("the clues justify one of the crossings")
}

// Adds at most `spare` more clues to those cited, so that they refute every story in which the
// crossing is wrong. Returns none if that can't be done.
fn completed(
  cited: [Citation],
  spare: Size,
  crossing: Crossing,
  clues: [Citation],
  stories: [Story],
) -> List<Citation>? {
  claim if result is some(found) {
    found.size <= cited.size + spare
      and (every clue in found { cited.has(clue) or clues.has(clue) })
      and refute(found, crossing, stories)
  } else {
    every enough: List<Citation> {
      if refute(enough, crossing, stories) and every clue in enough { clues.has(clue) } {
        count_missing(enough, cited) > spare
      }
    }
  }

  unrefuted = stories.first_where(story => {
    crossing.is_wrong_in(story) and cited.all(clue => clue.is_true_in(story))
  }) else return copy cited

  prove every enough: List<Citation>, clue: Citation {
    if enough.has(clue) and not agrees_with(clue, unrefuted) {
      0 <= count_missing(enough, cited + [clue]) < count_missing(enough, cited)
    }
  }

  if spare == 0 { return none }

  // One of the clues that refute this story has to be among them.
  for tried, clue in clues {
    invariant every enough: List<Citation>, done: Citation {
      if refute(enough, crossing, stories)
          and (every other in enough { clues.has(other) })
          and enough.has(done)
          and clues[..tried].has(done)
          and not agrees_with(done, unrefuted) {
        count_missing(enough, cited) > spare
      }
    }

    if clue.is_true_in(unrefuted) { continue }
    if completed(cited + [clue], spare - 1, crossing, clues, stories) is some(found) {
      return found
    }
  }

  none
}

fn Citation.is_true_in(self, story: [Hands]) -> Bool {
  claim result == agrees_with(self, story)

  @clue.is_true(hands_before(story, @moment), story[@moment])
}

fn citations(scenes: [Scene]) -> List<Citation> {
  claim every citation: Citation { result.has(citation) == was_heard(citation, scenes) }

  var found = List<Citation>()
  for moment, scene in scenes { found += scene.clues.map(clue => Citation { moment, clue }) }

  found
}

fn without_clues(scenes: [Scene]) -> List<Scene> {
  claim every story: Story { fits(story, result) == could_happen(story, scenes) }

  scenes.map(scene => Scene { ..scene, clues: [] })
}

// These clues have all been heard, and no story that has the bag there agrees with them all.
pub spec fn are_grounds(cited: [Citation], crossing: Crossing, scenes: [Scene]) -> Bool {
  (every citation in cited { was_heard(citation, scenes) }) and every story: Story {
    if could_happen(story, scenes) and denies(crossing, story) {
      any citation in cited { not agrees_with(citation, story) }
    }
  }
}

spec fn was_heard(citation: Citation, scenes: [Scene]) -> Bool {
  citation.moment < scenes.size and scenes[citation.moment].clues.has(citation.clue)
}

// Bags move only between guests who meet. What anybody said doesn't come into it.
spec fn could_happen(story: [Hands], scenes: [Scene]) -> Bool {
  story.size == scenes.size and every moment in 0..scenes.size {
    day.changes_hands_only_among(scenes[moment].party, hands_before(story, moment), story[moment])
  }
}

spec fn agrees_with(citation: Citation, story: [Hands]) -> Bool {
  citation.moment < story.size
    and citation.clue.is_true(hands_before(story, citation.moment), story[citation.moment])
}

spec fn refute(cited: [Citation], crossing: Crossing, stories: [Story]) -> Bool {
  every story in stories {
    if denies(crossing, story) {
      any citation in cited { not agrees_with(citation, story) }
    }
  }
}

spec fn count_missing(wanted: [Citation], cited: [Citation]) -> Int {
  claim 0 <= result <= wanted.size

  wanted.count(clue => not cited.has(clue))
}

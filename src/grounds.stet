// Finds the fewest clues that rule a bag out of a cell. It lists every story that could have
// happened if nobody had spoken, and looks for clues that refute all those with the bag there.
import ./day { Clue, Scene, Story, hands_before }
import ./hands { Hands }
import ./ledger
import ./pencil { Crossing }

// A clue, with the scene that it's about.
pub data Citation { moment: Size, clue: Clue }

// These clues are enough by themselves to justify this crossing.
pub data Grounds { crossing: Crossing, cited: List<Citation> }

// Returns the crossing that the fewest clues justify, and those clues in the order of the day. A
// tie goes to the one that's listed first. All the clues together have to justify one of them.
pub fn simplest(scenes: [Scene], crossings: [Crossing]) -> Grounds {
  clues = citations(scenes)
  var stories = ledger.stories(without_clues(scenes))

  // This order only makes the search quick: a story that few clues refute leaves few to try.
  stories.sort_by_int(story => clues.count(clue => not clue.is_true_in(story)))
  for size in 0..=clues.size {
    for crossing in crossings {
      if completed([], size, crossing, clues, stories) is some(cited) {
        return Grounds { crossing, cited: cited.sorted_by(clue => clue.moment) }
      }
    }
  }

  panic("the clues justify one of the crossings")
}

// Adds at most `spare` more clues to those cited, so that they refute every story in which the
// crossing is wrong. Returns none if that can't be done.
fn completed(
  cited: [Citation],
  spare: Size,
  crossing: Crossing,
  clues: [Citation],
  stories: [Story],
) -> List<Citation>? {
  unrefuted = stories.first_where(story => {
    crossing.is_wrong_in(story) and cited.all(clue => clue.is_true_in(story))
  }) else return copy cited

  if spare == 0 { return none }

  // One of the clues that refute this story has to be among them.
  for clue in clues {
    if clue.is_true_in(unrefuted) { continue }
    if completed(cited + [clue], spare - 1, crossing, clues, stories) is some(found) {
      return found
    }
  }

  none
}

fn Citation.is_true_in(self, story: [Hands]) -> Bool {
  @clue.is_true(hands_before(story, @moment), story[@moment])
}

fn citations(scenes: [Scene]) -> List<Citation> {
  var found = List<Citation>()
  for moment, scene in scenes { found += scene.clues.map(clue => Citation { moment, clue }) }

  found
}

fn without_clues(scenes: [Scene]) -> List<Scene> {
  scenes.map(scene => Scene { ..scene, clues: [] })
}

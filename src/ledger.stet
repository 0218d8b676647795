// Works out who could be holding whose bag. A day is short, so this lists every story that fits the
// clues. That's how a remark comes to rule things out earlier in the day as well as later.
import ./cast { Bag, Guest }
import ./day { Scene, Story, fits, hands_before }
import ./hands { Hands, catalog }

// Returns the stories that fit these scenes.
pub fn stories(scenes: [Scene]) -> List<Story> {
  claim every story: Story { result.has(story) == fits(story, scenes) }

  var found: List<Story> = [[]]
  for moment, scene in scenes {
    invariant every story: Story { found.has(story) == fits(story, scenes[..moment]) }

    found = continued(found, scene)
  }

  found
}

// Returns each way to carry one of these stories through one more scene.
pub fn continued(beginnings: [Story], scene: Scene) -> List<Story> {
  claim every story: Story { result.has(story) == continues(story, beginnings, scene) }

  var found = List<Story>()
  for beginning in beginnings { found += continuations(beginning, scene) }

  found
}

fn continuations(beginning: Story, scene: Scene) -> List<Story> {
  claim every story: Story { result.has(story) == continues(story, [beginning], scene) }

  before = hands_before(beginning, beginning.size)
  var found = List<Story>()
  for done, after in catalog.all {
    invariant every hands in catalog.all[..done] {
      if scene.allows(before, hands) { found.has(beginning + [hands]) }
    }

    if scene.allows(before, after) { found.push(beginning + [after]) }
  }

  prove every story: Story {
    if continues(story, [beginning], scene) { found.has(story) }
  } by {
    if continues(story, [beginning], scene) { prove catalog.all.has(story[story.size - 1]) }
  }

  found
}

spec fn continues(story: [Hands], beginnings: [Story], scene: Scene) -> Bool {
  last = story.size - 1
  last >= 0
    and beginnings.has(story[..last])
    and scene.allows(hands_before(story, last), story[last])
}

// Returns the bags that this guest has after this scene, in one story or another.
pub fn possible_bags(stories: [Story], moment: Size, guest: Guest) -> List<Bag> {
  claim every bag: Bag {
    result.has(bag) == any story in stories { story[moment].bag_of(guest) == bag }
  }

  require every story in stories { moment < story.size }

  Bag.all.filter(bag => stories.any(story => story[moment].bag_of(guest) == bag))
}

// Returns who holds what at the end of a story.
pub fn ending(story: [Hands]) -> Hands {
  claim if story.last() is some(evening) { result == evening }

  hands_before(story, story.size)
}

pub fn ending_count(stories: [Story]) -> Size {
  // She's told that one possibility is left exactly when a win would count as a deduction.
  claim (result <= 1) == is_settled(stories)
  claim (result == 0) == stories.is_empty()

  Set.of(stories.map(story => ending(story))).size
}

// Returns whether these stories agree on how the day ends. They may differ on how it got there.
pub fn is_settled(stories: [Story]) -> Bool {
  claim result == every one in stories {
    every other in stories { ending(one) == ending(other) }
  }

  stories.all(story => ending(story) == ending(stories[0]))
}

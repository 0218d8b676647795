import ./cast { Bag, Guest }
import ./samples { Row, goggles_day, meetings_of }

// The slow model: lists the stories that fit just these clues, and looks for the bag in them.
fn is_justified(crossing: Crossing, cited: [Citation], scenes: [Scene]) -> Bool {
  var only_cited = scenes.map(scene => Scene { place: scene.place, party: scene.party })
  for citation in cited { only_cited[citation.moment].clues.push(citation.clue) }
  ledger.stories(only_cited)
    .all(story => story[crossing.moment].bag_of(crossing.guest) != crossing.bag)
}

fn subsets(clues: [Citation]) -> List<List<Citation>> {
  var found: List<List<Citation>> = [[]]
  for clue in clues { found += found.map(subset => subset + [clue]) }
  found.sorted_by(subset => subset.size)
}

test "a later remark can be the grounds for an earlier crossing" {
  crossing = Crossing { moment: 1, guest: :dev, bag: :goggles }
  cited = simplest(goggles_day().scenes, [crossing]).cited
  expect cited == [Citation { moment: 2, clue: :holds(:ben, :goggles) }]
}

test "fewer clues come before reading order, which breaks ties" {
  scenes: List<Scene> = [
    Scene { place: :pool, party: [:ada, :ben, :cleo], clues: [:lacks(:ada, :alarm_clock)] },
    Scene { place: :lunch, party: [:dev, :eva], clues: [:lacks(:ada, :binoculars)] },
  ]
  needs_both = Crossing { moment: 0, guest: :ben, bag: :castanets }
  first = Crossing { moment: 0, guest: :ada, bag: :alarm_clock }
  second = Crossing { ..first, bag: :binoculars }
  expect simplest(scenes, [needs_both]).cited.map(clue => clue.moment) == [0, 1]
  expect simplest(scenes, [needs_both, first, second]).crossing == first
  expect simplest(scenes, [needs_both, second, first]).crossing == first
}

test "the search agrees with trying every set of clues" (
  parties: [(Guest, Guest, Guest); 3],
  story: u8,
  remarks: [(Row, Clue); 8],
) {
  var scenes = meetings_of(parties)
  unremarked = ledger.stories(scenes)
  truth = unremarked[story % unremarked.size]
  var clues = List<Citation>()
  for (moment, clue) in remarks {
    if clues.size == 4 or not clue.is_true(hands_before(truth, moment), truth[moment]) { continue }
    scenes[moment].clues.push(clue)
    clues.push(Citation { moment, clue })
  }

  for guest in scenes[1].party {
    for bag in Bag.all {
      crossing = Crossing { moment: 1, guest, bag }
      if not is_justified(crossing, clues, scenes) { continue }
      cited = simplest(scenes, [crossing]).cited
      expect cited.all(clue => clues.has(clue)) and is_justified(crossing, cited, scenes)
      expect subsets(clues)
        .all(subset => subset.size >= cited.size or not is_justified(crossing, subset, scenes))
    }
  }
}

import ./samples { meeting, meetings_of }

// Writes the ledger with a word for each guest, and a line for each scene.
fn chart(scenes: [Scene]) -> List<Text> {
  possible = stories(scenes)
  List.filled_by(scenes.size, moment => {
    Guest.all
      .map(guest => possible_bags(possible, moment, guest).map(bag => "{bag.letter}").join(""))
      .join(" ")
  })
}

test "doubt spreads only where guests meet" {
  expect chart([meeting([:ada, :dev]), meeting([:ada, :ben])]) == ["AD B C AD E", "ABD ABD C AD E"]
}

test "finding goggles at noon rules things out both earlier and later" {
  scenes = [
    meeting([:ada, :dev]),
    meeting([:ada, :ben], [:holds(:ben, :goggles)]),
    meeting([:ben, :eva]),
  ]
  expect chart(scenes) == ["D B C A E", "B D C A E", "B DE C A DE"]
}

test "clues that contradict each other leave no story" {
  expect stories([meeting([:ada, :ben], [:holds(:ada, :goggles)])]).is_empty()
}

test "the ending can be settled while the morning isn't" {
  possible = stories([meeting([:ada, :ben]), meeting([:ada, :ben], [:holds(:ada, :binoculars)])])
  expect possible.size == 2 and is_settled(possible) and ending_count(possible) == 1
}

test "two swaps that nobody saw leave four endings" {
  possible = stories([meeting([:ada, :ben]), meeting([:cleo, :dev])])
  expect not is_settled(possible) and ending_count(possible) == 4
}

// A plain model, which deals out the bags that a party put down to one guest after another.
fn deals(party: [Guest], pile: [Bag], held: [Bag]) -> List<List<Bag>> {
  guest = party.first() else return [copy held]
  pile.flat_map(bag => {
    var next = copy held
    next[Int(guest)] = bag
    deals(party[1..], pile.filter(other => other != bag), next)
  })
}

test "the stories are those that come of dealing out each pile" (
  parties: [(Guest, Guest, Guest); 3],
) {
  scenes = meetings_of(parties)
  var dealt: List<List<List<Bag>>> = [[copy Bag.all[..]]]
  for scene in scenes {
    dealt = dealt.flat_map(rows => {
      held = rows[rows.size - 1]
      deals(scene.party, scene.party.map(guest => held[Int(guest)]), held).map(row => rows + [row])
    })
  }

  listed =
    stories(scenes).map(story => story.map(hands => Guest.all.map(guest => hands.bag_of(guest))))
  expect listed.size == dealt.size
  expect Set.of(listed) == Set.of(dealt.map(rows => copy rows[1..]))
}

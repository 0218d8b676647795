// A day at the resort: its scenes, what witnesses say of them, and the stories that fit.
import ./cast { Bag, Feature, Guest, has_feature }
import ./hands { Hands }

// These are in the order that they come in a day.
pub type Place =
  | check_in
  | shuttle
  | breakfast
  | pool
  | market
  | lunch
  | boat
  | beach
  | spa
  | tennis
  | bar

// Something that a witness says about one scene. The first three are about the bag that the guest
// has when the scene is over.
pub type Clue =
  | holds(Guest, Bag)
  | lacks(Guest, Bag)
  | notices(Guest, Feature)
  | took(Guest, Guest)  // The first guest left with the bag that the second came with.
  | switched(Guest)     // The guest didn't leave with the bag that they came with.

pub fn Clue.is_true(self, before: Hands, after: Hands) -> Bool {
  match self {
    :holds(guest, bag) => after.bag_of(guest) == bag
    :lacks(guest, bag) => after.bag_of(guest) != bag
    :notices(guest, feature) => has_feature(after.bag_of(guest), feature)
    :took(guest, other) => after.bag_of(guest) == before.bag_of(other)
    :switched(guest) => after.bag_of(guest) != before.bag_of(guest)
  }
}

// Returns the guest whose bag the clue is about.
pub fn Clue.subject(self) -> Guest {
  match self {
    :holds(guest, _) | :lacks(guest, _) | :notices(guest, _) | :took(guest, _) | :switched(guest) =>
      guest
  }
}

// The guests in `party` set their bags down together, and each picks one up again.
pub data Scene { place: Place, party: List<Guest>, clues: List<Clue> = [] }

// Returns whether the bags could have gone from `before` to `after` in this scene.
pub fn Scene.allows(self, before: Hands, after: Hands) -> Bool {
  // Nothing that keeps to the rules and the clues is ruled out, and everything else is.
  claim result
    == (changes_hands_only_among(@party, before, after)
      and every clue in @clues { clue.is_true(before, after) })

  Guest.all.all(guest => after.bag_of(guest) == before.bag_of(guest) or @party.has(guest))
    and @clues.all(clue => clue.is_true(before, after))
}

pub spec fn changes_hands_only_among(party: [Guest], before: Hands, after: Hands) -> Bool {
  every giver: Guest, taker: Guest {
    if giver != taker and before.bag_of(giver) == after.bag_of(taker) {
      party.has(giver) and party.has(taker)
    }
  }
}

// One way that the day could have gone, as who holds what after each scene.
pub type Story = List<Hands>

// Returns who holds what as this scene of a story begins.
pub fn hands_before(story: [Hands], moment: Size) -> Hands {
  require moment <= story.size

  if moment == 0 { Hands.on_arrival() } else { story[moment - 1] }
}

pub fn fits(story: [Hands], scenes: [Scene]) -> Bool {
  story.size == scenes.size and every moment in 0..scenes.size {
    scenes[moment].allows(hands_before(story, moment), story[moment])
  }
}

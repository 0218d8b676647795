// Compares a ledger in pencil with the clues. It changes no crossing, and never sees the truth.
import ./cast { Bag, Guest }
import ./day { Scene }
import ./grounds { Grounds }
import ./ledger
import ./pencil { Crossing }

pub type Correction = restore(Crossing) | cross_out(Grounds)

pub fn Correction.crossing(self) -> Crossing {
  match self {
    :restore(crossing) => crossing
    :cross_out(reasons) => reasons.crossing
  }
}

// Returns the first thing to put right, or none if the ledger is right.
pub fn first_needed(heard: [Scene], crossings: [Crossing]) -> Correction? {
  if pencil.first_wrong(crossings, ledger.stories(heard)) is some(wrong) { return :restore(wrong) }
  missing = missing_crossings(heard, crossings)
  if missing.is_empty() { none } else { :cross_out(grounds.simplest(heard, missing)) }
}

// Returns a crossing for each bag in brackets that the clues rule out, in reading order.
fn missing_crossings(heard: [Scene], crossings: [Crossing]) -> List<Crossing> {
  stories = ledger.stories(heard)
  var found = List<Crossing>()
  for moment, scene in heard {
    for guest in Guest.all {
      if not scene.party.has(guest) { continue }
      found += pencil.bags(heard, crossings, moment, guest)
        .map(bag => Crossing { moment, guest, bag })
        .filter(crossing => not stories.any(story => crossing.is_wrong_in(story)))
    }
  }

  found
}

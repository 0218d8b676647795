// Compares a ledger in pencil with the clues. It changes no crossing, and never sees the truth.
import ./cast { Bag, Guest }
import ./day { Scene, Story, fits }
import ./grounds { Citation, Grounds, are_grounds }
import ./ledger
import ./pencil { Crossing, cell_has, comes_before, denies }

pub type Correction = restore(Crossing) | cross_out(Grounds)

pub fn Correction.crossing(self) -> Crossing {
  match self {
    :restore(crossing) => crossing
    :cross_out(reasons) => reasons.crossing
  }
}

// Returns the first thing to put right, or none if the ledger is right.
pub fn first_needed(heard: [Scene], crossings: [Crossing]) -> Correction? {
  // A bag that could still be there comes first.
  claim if result is some(:restore(wrong)) {
    crossings.has(wrong) and not is_justified(wrong, heard)
  }

  claim every crossing in crossings {
    is_justified(crossing, heard)
      or (result is some(:restore(wrong)) and not comes_before(crossing, wrong))
  }

  // Next is the bag that the fewest clues rule out. She's never told to cross out one that could be
  // there.
  claim if result is some(:cross_out(found)) {
    is_missing(found.crossing, heard, crossings) and are_grounds(found.cited, found.crossing, heard)
  }

  claim if result is some(:cross_out(found)) {
    every other: Crossing, cited: List<Citation> {
      if is_missing(other, heard, crossings) and are_grounds(cited, other, heard) {
        found.cited.size < cited.size
          or (found.cited.size == cited.size and not comes_before(other, found.crossing))
      }
    }
  }

  claim if result is none {
    every other: Crossing { not is_missing(other, heard, crossings) }
  }

  if pencil.first_wrong(crossings, ledger.stories(heard)) is some(wrong) { return :restore(wrong) }
  missing = missing_crossings(heard, crossings)
  if missing.is_empty() { none } else { :cross_out(grounds.simplest(heard, missing)) }
}

// Returns a crossing for each bag in brackets that the clues rule out.
fn missing_crossings(heard: [Scene], crossings: [Crossing]) -> List<Crossing> {
  claim every crossing: Crossing {
    result.has(crossing) == is_missing(crossing, heard, crossings)
  }

  stories = ledger.stories(heard)
  bracketed_bags(heard, crossings)
    .filter(crossing => not stories.any(story => crossing.is_wrong_in(story)))
}

fn bracketed_bags(heard: [Scene], crossings: [Crossing]) -> List<Crossing> {
  claim every crossing: Crossing {
    result.has(crossing) == is_in_brackets(crossing, heard, crossings)
  }

  var found = List<Crossing>()
  for moment, scene in heard {
    for done, guest in scene.party {
      invariant every seen: Crossing {
        found.has(seen)
          == ((seen.moment < moment
              or (seen.moment == moment and scene.party[..done].has(seen.guest)))
            and is_in_brackets(seen, heard, crossings))
      }

      found += pencil.bags(heard, crossings, moment, guest)
        .map(bag => Crossing { moment, guest, bag })
    }
  }

  found
}

// The guest doesn't have that bag there in any story that fits the clues.
spec fn is_justified(crossing: Crossing, heard: [Scene]) -> Bool {
  every story: Story { not (fits(story, heard) and denies(crossing, story)) }
}

spec fn is_in_brackets(crossing: Crossing, heard: [Scene], crossings: [Crossing]) -> Bool {
  crossing.moment < heard.size
    and heard[crossing.moment].party.has(crossing.guest)
    and cell_has(heard, crossings, crossing.moment, crossing.guest, crossing.bag)
}

// A cell in brackets still has this bag, though the clues rule it out.
spec fn is_missing(crossing: Crossing, heard: [Scene], crossings: [Crossing]) -> Bool {
  is_in_brackets(crossing, heard, crossings) and is_justified(crossing, heard)
}

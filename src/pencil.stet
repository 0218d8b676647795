// The ledger that the player keeps herself. It goes by who met and what she has crossed out, and
// applies no clue.
import ./cast { Bag, Guest }
import ./day { Scene, Story, fits, hands_before }
import ./hands { Hands }

// Her mark that this guest didn't leave this mix-up with this bag. It may be wrong.
pub data Crossing { moment: Size, guest: Guest, bag: Bag }

pub fn Crossing.is_wrong_in(self, story: [Hands]) -> Bool {
  claim result == denies(self, story)

  @moment < story.size and story[@moment].bag_of(@guest) == @bag
}

// The guest does have that bag there in this story. The claims go by this, so that they don't share
// a slip in `is_wrong_in`.
pub spec fn denies(crossing: Crossing, story: [Hands]) -> Bool {
  story.get(crossing.moment) is some(hands) and hands.bag_of(crossing.guest) == crossing.bag
}

// Reading order is by scene, then by guest from the left, then by letter.
pub spec fn comes_before(one: Crossing, other: Crossing) -> Bool {
  if one.moment != other.moment { return one.moment < other.moment }
  if one.guest != other.guest { return Int(one.guest) < Int(other.guest) }
  Int(one.bag) < Int(other.bag)
}

pub fn Crossing.reading_order(self) -> Int { 25 * @moment + 5 * Int(@guest) + Int(@bag) }

// Returns the first crossing, in reading order, that's wrong in one of these stories.
pub fn first_wrong(crossings: [Crossing], stories: [Story]) -> Crossing? {
  claim if result is some(found) {
    crossings.has(found) and any story in stories { denies(found, story) }
  }

  claim every crossing in crossings {
    every story in stories {
      if denies(crossing, story) { result is some(found) and not comes_before(crossing, found) }
    }
  }

  crossings
    .filter(crossing => stories.any(story => crossing.is_wrong_in(story)))
    .min_by(crossing => crossing.reading_order())
}

// Returns the bags in this guest's cell when this scene is over.
pub fn bags(scenes: [Scene], crossings: [Crossing], moment: Size, guest: Guest) -> List<Bag> {
  require moment < scenes.size
  claim every bag: Bag {
    result.has(bag) == cell_has(scenes, crossings, moment, guest, bag)
  }

  Bag.all.filter(bag => holders(scenes, crossings, moment, bag).has(guest))
}

// Follows one bag down the ledger, and returns the guests whose cells have it in this row.
fn holders(scenes: [Scene], crossings: [Crossing], row: Size, bag: Bag) -> List<Guest> {
  require row < scenes.size
  claim every guest: Guest {
    result.has(guest) == cell_has(scenes, crossings, row, guest, bag)
  }

  var found = Guest.all.filter(guest => guest.own_bag == bag)
  for moment, scene in scenes[..row + 1] {
    invariant every guest: Guest {
      found.has(guest) == cell_has(scenes, crossings, moment - 1, guest, bag)
    }

    is_put_down = scene.party.any(guest => found.has(guest))
    found = Guest.all.filter(guest => if scene.party.has(guest) {
      is_put_down and not crossings.has(Crossing { moment, guest, bag })
    } else {
      found.has(guest)
    })
  }

  found
}

// The rule for a cell. It reads nothing of a scene but who met there.
pub spec fn cell_has(
  scenes: [Scene],
  crossings: [Crossing],
  row: Int,
  guest: Guest,
  bag: Bag,
) -> Bool {
  if row < 0 or row >= scenes.size { return guest.own_bag == bag }
  party = scenes[row].party
  if not party.has(guest) { return cell_has(scenes, crossings, row - 1, guest, bag) }
  (any other in party { cell_has(scenes, crossings, row - 1, other, bag) })
    and every crossing in crossings {
      crossing.moment != row or crossing.guest != guest or crossing.bag != bag
    }
}

// Two days on which the same guests meet have the same ledger, whatever is said on them.
pub proof fn applies_no_clue(
  one: [Scene],
  other: [Scene],
  crossings: [Crossing],
  row: Int,
  bag: Bag,
) {
  require one.size == other.size and every at in 0..one.size { one[at].party == other[at].party }
  claim every guest: Guest {
    cell_has(one, crossings, row, guest, bag) == cell_has(other, crossings, row, guest, bag)
  }

  if row >= 0 { applies_no_clue(one, other, crossings, row - 1, bag) }
}

// If no crossing is wrong in a story that fits the clues, each cell has that story's bag.
pub proof fn loses_no_bag(
  scenes: [Scene],
  crossings: [Crossing],
  story: [Hands],
  row: Int,
  guest: Guest,
) {
  require fits(story, scenes) and 0 <= row < scenes.size
  require every crossing in crossings { not denies(crossing, story) }
  claim cell_has(scenes, crossings, row, guest, story[row].bag_of(guest))

  giver = hands_before(story, row).holder_of(story[row].bag_of(guest))
  if row > 0 { loses_no_bag(scenes, crossings, story, row - 1, giver) }
}

pub type Pencil {
  pub readonly crossings: List<Crossing> = [],
  // The crossings as they were before each change, oldest first.
  pub readonly earlier: List<List<Crossing>> = [],
}

pub fn Pencil.new() -> Pencil { Pencil {} }

pub type CrossingRefusal = no_mix_up_yet | not_in_cell

// Crosses this bag out at the guest's last mix-up by this moment, or restores it.
pub fn Pencil.toggle(edit self, scenes: [Scene], moment: Size, guest: Guest, bag: Bag) {
  require moment < scenes.size
  claim (fails CrossingRefusal.no_mix_up_yet)
    == every at in 0..=moment { not scenes[at].party.has(guest) }
  claim if fails { self == old self } else { @earlier == old @earlier + [old @crossings] }

  // Right or wrong, it's accepted if the cell shows that bag, and no other crossing changes.
  claim every crossing: Crossing {
    if crossing.guest == guest
        and crossing.bag == bag
        and is_last_mix_up(scenes, moment, guest, crossing.moment) {
      succeeds
          == ((old @crossings).has(crossing)
            or cell_has(scenes, old @crossings, crossing.moment, guest, bag))
        and (fails or @crossings.has(crossing) != (old @crossings).has(crossing))
    } else {
      @crossings.has(crossing) == (old @crossings).has(crossing)
    }
  }

  mix_up = scenes[..moment + 1].find_last_where(scene => scene.party.has(guest))
    else fail CrossingRefusal.no_mix_up_yet
  crossing = Crossing { moment: mix_up, guest, bag }
  if @crossings.has(crossing) {
    return @change_to(@crossings.filter(other => other != crossing))
  }

  if not bags(scenes, @crossings, mix_up, guest).has(bag) { fail CrossingRefusal.not_in_cell }
  @change_to(@crossings + [crossing])
}

spec fn is_last_mix_up(scenes: [Scene], moment: Int, guest: Guest, mix_up: Int) -> Bool {
  0 <= mix_up <= moment < scenes.size
    and every at in mix_up..=moment { scenes[at].party.has(guest) == (at == mix_up) }
}

pub fn Pencil.clear(edit self) {
  claim @crossings.is_empty()
  claim @earlier
    == if (old @crossings).is_empty() { old @earlier } else { old @earlier + [old @crossings] }

  if not @crossings.is_empty() { @change_to([]) }
}

// Returns false if there's no change to undo.
pub fn Pencil.undo(edit self) -> Bool {
  claim result == not (old @earlier).is_empty()
  claim if result { old @earlier == @earlier + [@crossings] } else { self == old self }

  @crossings = @earlier.pop() else return false
  true
}

fn Pencil.change_to(edit self, take crossings: List<Crossing>) {
  @earlier.push(replace(edit @crossings, crossings))
}

// The ledger that the player keeps herself. It goes by who met and what she has crossed out, and
// applies no clue.
import ./cast { Bag, Guest }
import ./day { Scene, Story }
import ./hands { Hands }

// Her mark that this guest didn't leave this mix-up with this bag. It may be wrong.
pub data Crossing { moment: Size, guest: Guest, bag: Bag }

pub fn Crossing.is_wrong_in(self, story: [Hands]) -> Bool {
  story.get(@moment) is some(hands) and hands.bag_of(@guest) == @bag
}

// Reading order is by scene, then by guest from the left, then by letter.
pub fn Crossing.reading_order(self) -> Int { 25 * @moment + 5 * Int(@guest) + Int(@bag) }

// Returns the first crossing, in reading order, that's wrong in one of these stories.
pub fn first_wrong(crossings: [Crossing], stories: [Story]) -> Crossing? {
  crossings
    .filter(crossing => stories.any(story => crossing.is_wrong_in(story)))
    .min_by(crossing => crossing.reading_order())
}

// Returns the bags in this guest's cell when this scene is over.
pub fn bags(scenes: [Scene], crossings: [Crossing], moment: Size, guest: Guest) -> List<Bag> {
  require moment < scenes.size

  Bag.all.filter(bag => holders(scenes[..moment + 1], crossings, bag).has(guest))
}

// Follows one bag through these scenes, and returns the guests whose cells have it at the end.
fn holders(scenes: [Scene], crossings: [Crossing], bag: Bag) -> List<Guest> {
  var found = Guest.all.filter(guest => guest.own_bag == bag)
  for moment, scene in scenes {
    is_put_down = scene.party.any(guest => found.has(guest))
    found = Guest.all.filter(guest => if scene.party.has(guest) {
      is_put_down and not crossings.has(Crossing { moment, guest, bag })
    } else {
      found.has(guest)
    })
  }

  found
}

pub type Pencil {
  pub readonly crossings: List<Crossing> = [],
  // The crossings as they were before each change, oldest first.
  pub readonly earlier: List<List<Crossing>> = [],
}

pub fn Pencil.new() -> Pencil { Pencil {} }

pub type CrossingRefusal = no_mix_up_yet | not_in_cell

// Crosses this bag out at the guest's last mix-up by this moment, or restores it.
pub fn Pencil.toggle(edit self, scenes: [Scene], moment: Size, guest: Guest, bag: Bag) {
  require moment < scenes.size

  mix_up = scenes[..moment + 1].find_last_where(scene => scene.party.has(guest))
    else fail CrossingRefusal.no_mix_up_yet
  crossing = Crossing { moment: mix_up, guest, bag }
  if @crossings.has(crossing) {
    return @change_to(@crossings.filter(other => other != crossing))
  }

  if not bags(scenes, @crossings, mix_up, guest).has(bag) { fail CrossingRefusal.not_in_cell }
  @change_to(@crossings + [crossing])
}

pub fn Pencil.clear(edit self) {
  if not @crossings.is_empty() { @change_to([]) }
}

// Returns false if there's no change to undo.
pub fn Pencil.undo(edit self) -> Bool {
  @crossings = @earlier.pop() else return false
  true
}

fn Pencil.change_to(edit self, take crossings: List<Crossing>) {
  @earlier.push(replace(edit @crossings, crossings))
}

// What the player writes on her ledger, and what its cells then hold.
import ./cast { Bag, Guest }
import ./day { Scene, Story }
import ./ledger
import ./pencil { Pencil }
import ./pins { Pin }

// A day has just one of these. Her pins are oldest first, and can all be right at once, for all
// that she has heard.
pub type Marks = pins(List<Pin>) | pencil(Pencil)

pub fn Marks.new(in_pencil: Bool) -> Marks {
  if in_pencil { :pencil(Pencil()) } else { :pins([]) }
}

// Returns the bags in this guest's cell when this scene is over. The chart and the desk both go by
// this. Pins are only guesses, so they take no bag out of a cell.
pub fn Marks.cell(
  self,
  scenes: [Scene],
  stories: [Story],
  moment: Size,
  guest: Guest,
) -> List<Bag> {
  match self {
    :pins(_) => ledger.possible_bags(stories, moment, guest)
    :pencil(own) => pencil.bags(scenes, own.crossings, moment, guest)
  }
}

// Days and scenes for tests.
import ./cast { Guest }
import ./day { Clue, Scene, Story }
import ./hands { Hands }
import ./inquiry { Inquiry }
import ./puzzle { Level, Puzzle }

// The sample day, which is easy to follow by hand.
// Ada and Dev swap on the shuttle, as we learn when Ben finds Dev's goggles at the pool. Nobody
// says whether Ben then passes them to Eva at lunch, which he does, or whether Ada swaps with Cleo
// at the bar, which she doesn't.
pub fn goggles_day() -> Puzzle {
  scenes: List<Scene> = [
    Scene { place: :check_in, party: [] },
    Scene { place: :shuttle, party: [:ada, :dev] },
    Scene { place: :pool, party: [:ada, :ben], clues: [:holds(:ben, :goggles)] },
    Scene { place: :lunch, party: [:ben, :eva] },
    Scene { place: :bar, party: [:ada, :cleo] },
  ]
  shuttle = Hands { ..Hands.on_arrival(), ada: :goggles, dev: :alarm_clock }
  pool = Hands { ..shuttle, ada: :binoculars, ben: :goggles }
  lunch = Hands { ..pool, ben: :encyclopedia, eva: :goggles }
  truth: Story = [Hands.on_arrival(), shuttle, pool, lunch, lunch]
  Puzzle.checked(:clerk, 1, scenes, truth) else panic("the sample day isn't fair")
}

// A generated day for each level.
pub fn day_at(level: Level) -> Puzzle { Puzzle.generate(level, 5) }

pub fn whole_day(take puzzle: Puzzle) -> Inquiry {
  var inquiry = Inquiry(puzzle)
  while not inquiry.has_heard_all() { inquiry.hear_next_scene() }
  inquiry
}

pub fn meeting(party: [Guest], clues: [Clue] = []) -> Scene { Scene { place: :pool, party, clues } }

// Turns generated parties into scenes. A guest who's drawn twice makes a party smaller.
pub fn meetings_of(parties: [(Guest, Guest, Guest)]) -> List<Scene> {
  parties.map(((a, b, c)) => meeting(Set.of([a, b, c]).keys()))
}

// One of three generated scenes.
pub type Row = Size where it < 3

// The Evening row of the trainee's first day, in pencil, with nothing crossed out.
pub const unmarked_evening = "ACDE ABCDE AC ACDE ABCDE"

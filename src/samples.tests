// A small day for tests, which is easy to follow by hand.
import ./day { Scene, Story }
import ./hands { Hands }
import ./puzzle { Puzzle }

// Ada and Dev swap on the shuttle, as we learn when Ben finds Dev's goggles at the pool. Nobody
// says whether Ben then passes them to Eva at lunch, which he does, or whether Ada swaps with Cleo
// at the bar, which she doesn't.
pub fn goggles_day() -> Puzzle {
  scenes: List<Scene> = [
    Scene { place: :check_in, party: [] },
    Scene { place: :shuttle, party: [:ada, :dev] },
    Scene { place: :pool, party: [:ada, :ben], clues: [:holds(:ben, :goggles)] },
    Scene { place: :lunch, party: [:ben, :eva] },
    Scene { place: :bar, party: [:ada, :cleo] },
  ]
  shuttle = Hands { ..Hands.on_arrival(), ada: :goggles, dev: :alarm_clock }
  pool = Hands { ..shuttle, ada: :binoculars, ben: :goggles }
  lunch = Hands { ..pool, ben: :encyclopedia, eva: :goggles }
  truth: Story = [Hands.on_arrival(), shuttle, pool, lunch, lunch]
  Puzzle.checked(:clerk, 1, scenes, truth) else panic("the sample day isn't fair")
}

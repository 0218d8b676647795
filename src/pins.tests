import ./day { Clue, Scene }
import ./ledger

// Ada and Ben may have swapped, and then Ben and Cleo.
fn stories_with(clues: [Clue]) -> List<Story> {
  ledger.stories([
    Scene { place: :pool, party: [:ada, :ben] },
    Scene { place: :bar, party: [:ben, :cleo], clues },
  ])
}

const ada_kept_hers = Pin { moment: 0, guest: :ada, bag: :alarm_clock }
const ada_took_bens = Pin { moment: 0, guest: :ada, bag: :binoculars }
const cleo_has_adas = Pin { moment: 1, guest: :cleo, bag: :alarm_clock }
const ben_has_cleos = Pin { moment: 1, guest: :ben, bag: :castanets }

test "a pin has consequences for earlier scenes" {
  expect ledger.possible_bags(matching(stories_with([]), [cleo_has_adas]), 0, :ada) == [:binoculars]
}

test "a pin replaces the one in its cell" {
  var pins: List<Pin> = [ada_kept_hers, ben_has_cleos]
  place(edit pins, ada_took_bens, stories_with([]))
  expect pins == [ben_has_cleos, ada_took_bens]
}

test "an impossible pin is refused, with the reason" {
  var pins: List<Pin> = [ada_kept_hers]
  expect place(edit pins, cleo_has_adas, stories_with([])) fails :against_other_pins
  expect place(
    edit pins,
    Pin { ..cleo_has_adas, bag: :goggles },
    stories_with([]),
  ) fails :against_the_clues
  expect pins == [ada_kept_hers]
}

test "new evidence knocks out only the pins that it has to" {
  expect surviving([ada_kept_hers, ben_has_cleos], stories_with([:switched(:ben)]))
    == [ada_kept_hers, ben_has_cleos]
  expect surviving([ben_has_cleos, ada_kept_hers], stories_with([:took(:ben, :ben)]))
    == [ada_kept_hers]

  // Either of these could still be right, but not both.
  clash = stories_with([:lacks(:cleo, :binoculars)])
  expect surviving([ada_kept_hers, ben_has_cleos], clash) == [ada_kept_hers]
  expect surviving([ben_has_cleos, ada_kept_hers], clash) == [ben_has_cleos]
}

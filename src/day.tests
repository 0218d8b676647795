import ./hands { catalog }

const arrival = Hands.on_arrival()
const ada_and_dev_swapped = Hands { ..arrival, ada: :goggles, dev: :alarm_clock }

fn outcome_count(scene: Scene) -> Int { catalog.all.count(after => scene.allows(arrival, after)) }

test "guests who meet may pick up their bags in any order" {
  expect outcome_count(Scene { place: :pool, party: [] }) == 1
  expect outcome_count(Scene { place: :pool, party: [:ada, :dev] }) == 2
  expect outcome_count(Scene { place: :pool, party: [:ada, :dev, :eva] }) == 6
}

test "a bag doesn't pass to a guest who isn't there" {
  expect fits([ada_and_dev_swapped], [Scene { place: :pool, party: [:ada, :dev] }])
  expect not fits([ada_and_dev_swapped], [Scene { place: :pool, party: [:ada, :ben] }])
}

test "a guest who stays away keeps a stranger's bag" {
  scenes = [Scene { place: :pool, party: [:ada, :dev] }, Scene { place: :bar, party: [:ben, :eva] }]
  expect fits([ada_and_dev_swapped, ada_and_dev_swapped], scenes)
  expect not fits([ada_and_dev_swapped, arrival], scenes)
  expect not fits([ada_and_dev_swapped], scenes)
}

test "each kind of clue tells a swap from no swap" {
  clue: Clue = each(
    Clue.holds(:ada, :goggles),
    Clue.lacks(:ada, :alarm_clock),
    Clue.notices(:dev, :noisy),
    Clue.took(:ada, :dev),
    Clue.switched(:dev),
  )
  expect clue.is_true(arrival, ada_and_dev_swapped) and not clue.is_true(arrival, arrival)
}

test "in a swap among three, taking a guest's bag isn't giving them yours" {
  passed_round = Hands { ..arrival, ada: :binoculars, ben: :castanets, cleo: :alarm_clock }
  expect Clue.took(:ada, :ben).is_true(arrival, passed_round)
  expect not Clue.took(:ben, :ada).is_true(arrival, passed_round)
}

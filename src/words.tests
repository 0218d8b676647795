import ./english
import ./hands { Hands, catalog }

test "a scene names who is there" {
  expect introduction(Scene { place: :lunch, party: [:ada, :cleo, :eva] })
    == "Ada, Cleo and Eva push their bags under the same table."
}

test "a remark is worded from its speaker's side" {
  expect quotation(:holds(:ben, :goggles), :beach)
    == "Ben: “I felt for my hat, and found the diving goggles.”"
  expect quotation(:holds(:dev, :goggles), :beach)
    == "Dev: “There, my diving goggles, safe and sound.”"
  expect quotation(:lacks(:dev, :goggles), :beach) == "Dev: “My key doesn't fit this padlock.”"
  expect quotation(:lacks(:eva, :goggles), :spa) == "Eva: “The diving goggles? Not in this bag.”"
}

test "the staff say who took which bag" {
  expect quotation(:took(:ben, :ada), :pool)
    == "The lifeguard: “Ben left with the bag that Ada put down.”"
  expect quotation(:took(:ben, :ben), :pool) == "The lifeguard: “Ben picked the same bag up again.”"
}

test "a remark's meaning is spelled out" {
  expect meaning(:holds(:ben, :goggles)) == "has D"
  expect meaning(:lacks(:ben, :binoculars)) == "doesn't have B"
  expect meaning(:notices(:ben, :noisy)) == "has A or C"
  expect meaning(:notices(:ben, :heavy)) == "has B or E"
  expect meaning(:notices(:ben, :has_lenses)) == "has B or D"
}

test "every sentence fits on a row, beside its meaning" (clue: Clue, place: Place) {
  expect "{quotation(clue, place)} ({meaning(clue) else ""})".char_count() <= 78
  expect introduction(Scene { place, party: [:ada, :cleo, :eva] }).char_count() <= 78
}

fn clues_about(guest: Guest) -> List<Clue> {
  [Clue.switched(guest)][..]
    + Bag.all.map(bag => Clue.holds(guest, bag))
    + Bag.all.map(bag => Clue.lacks(guest, bag))
    + Feature.all.map(feature => Clue.notices(guest, feature))
    + Guest.all.map(other => Clue.took(guest, other))
}

// Nobody has their own bag, so who put one down can't be mistaken for who owns it.
const passed_round = Hands {
  ada: :binoculars,
  ben: :castanets,
  cleo: :goggles,
  dev: :encyclopedia,
  eva: :alarm_clock,
}

test "every wording of every clue is true in English exactly when the clue is" {
  (guest, place) = (each(Guest.all), each(Place.all))
  for clue in clues_about(guest) {
    for before in [Hands.on_arrival(), passed_round] {
      statement = english.understand(quotation(clue, place), before)
      expect statement.guest == guest and clue.subject() == guest
      expect catalog.all.all(after => statement.is_true(after) == clue.is_true(before, after))
      if meaning(clue) is some(note) { expect english.bags_by_note(note) == statement.bags }
    }
  }
}

// The five guests and their five bags.

// A bag is known by what's packed in it, which begins with its owner's initial.
pub table Bag  | letter: Char | contents: Str {
  alarm_clock  | 'A'          | "alarm clock"
  binoculars   | 'B'          | "binoculars"
  castanets    | 'C'          | "castanets"
  goggles      | 'D'          | "diving goggles"
  encyclopedia | 'E'          | "encyclopedia"
}

pub table Guest | first_name: Str | room: Int | own_bag: Bag {
  ada           | "Ada"           | 101       | :alarm_clock
  ben           | "Ben"           | 102       | :binoculars
  cleo          | "Cleo"          | 103       | :castanets
  dev           | "Dev"           | 104       | :goggles
  eva           | "Eva"           | 105       | :encyclopedia
}

// Something that can be noticed about a bag without opening it.
pub type Feature = noisy | heavy | has_lenses

pub table has_feature(bag: Bag, feature: Feature) -> Bool {
  :alarm_clock or :castanets   | :noisy      => true
  :binoculars or :encyclopedia | :heavy      => true
  :binoculars or :goggles      | :has_lenses => true
  _                            | _           => false
}

test "each guest has a bag and a room of their own" {
  (one, other) = (each(Guest.all), each(Guest.all))
  expect (one.own_bag == other.own_bag) == (one == other)
  expect (one.room == other.room) == (one == other)
}

test "a bag's letter is its owner's initial, and that of its contents" {
  guest = each(Guest.all)
  letter = "{guest.own_bag.letter}"
  expect guest.first_name.starts_with(letter)
  expect guest.own_bag.contents.starts_with(letter.lower_ascii())
}

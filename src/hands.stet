// Who is holding which bag at one moment.
import ./cast { Bag, Guest }

// Five different bags for five guests, so each bag is in exactly one place.
pub data Hands { ada: Bag, ben: Bag, cleo: Bag, dev: Bag, eva: Bag }
  where are_different(ada, ben, cleo, dev, eva)

fn are_different(a: Bag, b: Bag, c: Bag, d: Bag, e: Bag) -> Bool {
  a != b
    and a != c
    and a != d
    and a != e
    and b != c
    and b != d
    and b != e
    and c != d
    and c != e
    and d != e
}

// Everybody arrives with their own bag.
pub fn Hands.on_arrival() -> Hands {
  claim every guest: Guest { result.bag_of(guest) == guest.own_bag }

  Hands { ada: :alarm_clock, ben: :binoculars, cleo: :castanets, dev: :goggles, eva: :encyclopedia }
}

pub fn Hands.bag_of(self, guest: Guest) -> Bag {
  match guest {
    :ada => @ada
    :ben => @ben
    :cleo => @cleo
    :dev => @dev
    :eva => @eva
  }
}

pub fn Hands.holder_of(self, bag: Bag) -> Guest {
  // Somebody has the bag, and nobody else does.
  claim every guest: Guest { (@bag_of(guest) == bag) == (guest == result) }

  Guest.all.first_where(guest => @bag_of(guest) == bag) else panic("somebody has each bag")
}

// The 120 ways to hand out the bags. They're listed once, when the program is built.
pub const catalog = Catalog.new()

pub type Catalog { pub readonly all: List<Hands> }
  claim every hands: Hands { @all.has(hands) }

fn Catalog.new() -> Catalog {
  var found = List<Hands>()
  for number in 0..5.pow(5) {
    invariant every hands: Hands {
      if number_of(hands) < number { found.has(hands) }
    }

    if from_number(number) is some(hands) { found.push(hands) }
  }

  Catalog { all: found }
}

// Reads a number's five digits in base 5 as the bags of the five guests.
fn from_number(number: Size) -> Hands? {
  claim every hands: Hands {
    if number_of(hands) == number { result == hands }
  }

  (ada, ben, cleo) = (digit(number, 625), digit(number, 125), digit(number, 25))
  (dev, eva) = (digit(number, 5), digit(number, 1))
  if are_different(ada, ben, cleo, dev, eva) { Hands { ada, ben, cleo, dev, eva } } else { none }
}

fn digit(number: Size, unit: Size) -> Bag {
  require unit > 0

  Bag.all[number / unit % 5]
}

spec fn number_of(hands: Hands) -> Int {
  625 * Int(hands.ada)
    + 125 * Int(hands.ben)
    + 25 * Int(hands.cleo)
    + 5 * Int(hands.dev)
    + Int(hands.eva)
}

test "there are 120 ways to hand out the bags, and each is listed once" {
  expect catalog.all.size == 120 and Set.of(catalog.all).size == 120
}

test "each bag can be traced to the guest who holds it" {
  (hands, guest) = (each(catalog.all), each(Guest.all))
  expect hands.holder_of(hands.bag_of(guest)) == guest
}

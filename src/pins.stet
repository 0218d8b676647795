// The player's guesses. This module can't reach the evidence, and only reads the stories that fit
// it.
import ./cast { Bag, Guest }
import ./day { Story }
import ./hands { Hands }

// A guess that this guest has this bag when this scene is over.
pub data Pin { moment: Size, guest: Guest, bag: Bag }

pub fn Pin.is_true_in(self, story: Story) -> Bool {
  @moment < story.size and story[@moment].bag_of(@guest) == @bag
}

// What a pin means. The claims go by this, so that they don't share a slip in `is_true_in`.
pub spec fn is_right(pin: Pin, story: [Hands]) -> Bool {
  story.get(pin.moment) is some(hands) and hands.bag_of(pin.guest) == pin.bag
}

pub spec fn share_a_cell(one: Pin, other: Pin) -> Bool {
  one.moment == other.moment and one.guest == other.guest
}

// Returns the stories in which every pin is right.
pub fn matching(stories: [Story], pins: [Pin]) -> List<Story> {
  claim every story: Story {
    result.has(story) == (stories.has(story) and every pin in pins { is_right(pin, story) })
  }

  stories.filter(story => pins.all(pin => pin.is_true_in(story)))
}

pub fn are_possible(pins: [Pin], stories: [Story]) -> Bool {
  claim result == any story in stories {
    every pin in pins { is_right(pin, story) }
  }

  stories.any(story => pins.all(pin => pin.is_true_in(story)))
}

pub type PinRefusal = against_the_clues | against_other_pins

// Adds a pin, in place of any that's in the same cell.
pub fn place(edit pins: List<Pin>, pin: Pin, stories: [Story]) {
  claim if fails { pins == old pins } else { pins.has(pin) and are_possible(pins, stories) }

  // A pin is accepted if, and only if, it could be right along with those in the other cells.
  claim succeeds == any story in stories {
    is_right(pin, story)
      and every other in old pins { share_a_cell(other, pin) or is_right(other, story) }
  }

  // The clues are blamed only if they rule it out by themselves.
  claim (fails PinRefusal.against_the_clues) == every story in stories { not is_right(pin, story) }

  // The other cells keep their pins, in order of age.
  claim if succeeds {
    pins == (old pins).filter(other => not share_a_cell(other, pin)) + [pin]
  }

  if not are_possible([pin], stories) { fail PinRefusal.against_the_clues }
  placed = pins.filter(other => other.moment != pin.moment or other.guest != pin.guest) + [pin]
  if not are_possible(placed, stories) { fail PinRefusal.against_other_pins }
  pins = placed
}

// Returns the pins that survive new evidence. If two can't both be right, the older one stays.
pub fn surviving(pins: [Pin], stories: [Story]) -> List<Pin> {
  claim stories.is_empty() or are_possible(result, stories)
  claim if are_possible(pins, stories) { result == pins }
  claim every pin in result { pins.has(pin) }

  // A pin stays if it could be right along with the older ones that stayed.
  claim every age, pin in pins {
    every story in stories {
      if is_right(pin, story)
          and every older in pins[..age] { not result.has(older) or is_right(older, story) } {
        result.has(pin)
      }
    }
  }

  var kept = List<Pin>()
  for pin in pins {
    kept.push(pin)
    if not are_possible(kept, stories) { _ = kept.pop() }
  }

  kept
}

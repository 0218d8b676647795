// The player's guesses. This module can't reach the evidence, and only reads the stories that fit
// it.
import ./cast { Bag, Guest }
import ./day { Story }

// A guess that this guest has this bag when this scene is over.
pub data Pin { moment: Size, guest: Guest, bag: Bag }

pub fn Pin.is_true_in(self, story: Story) -> Bool {
  @moment < story.size and story[@moment].bag_of(@guest) == @bag
}

// Returns the stories in which every pin is right.
pub fn matching(stories: [Story], pins: [Pin]) -> List<Story> {
  stories.filter(story => pins.all(pin => pin.is_true_in(story)))
}

pub fn are_possible(pins: [Pin], stories: [Story]) -> Bool {
  stories.any(story => pins.all(pin => pin.is_true_in(story)))
}

pub type PinRefusal = against_the_clues | against_other_pins

// Adds a pin, in place of any that's in the same cell.
pub fn place(edit pins: List<Pin>, pin: Pin, stories: [Story]) {
  claim if fails { pins == old pins } else { pins.has(pin) and are_possible(pins, stories) }

  if not are_possible([pin], stories) { fail PinRefusal.against_the_clues }
  placed = pins.filter(other => other.moment != pin.moment or other.guest != pin.guest) + [pin]
  if not are_possible(placed, stories) { fail PinRefusal.against_other_pins }
  pins = placed
}

// Returns the pins that survive new evidence. If two can't both be right, the older one stays.
pub fn surviving(pins: [Pin], stories: [Story]) -> List<Pin> {
  claim stories.is_empty() or are_possible(result, stories)
  claim if are_possible(pins, stories) { result == pins }

  var kept = List<Pin>()
  for pin in pins {
    kept.push(pin)
    if not are_possible(kept, stories) { _ = kept.pop() }
  }

  kept
}

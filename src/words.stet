// Puts scenes and clues into English. Each sentence fits on one row of the screen.
import ./cast { Bag, Feature, Guest, has_feature }
import ./day { Clue, Place, Scene }

pub data Setting { time: Str, title: Str, witness: Str, mix_up: Str }

pub fn setting(place: Place) -> Setting {
  (time, title, witness, mix_up) = match place {
    :check_in => ("8:00", "Check-in", "porter", "arrive with their own bags, all of the same blue")
    :shuttle => ("8:30", "Shuttle", "driver", "sling their bags onto the shuttle's rack")
    :breakfast => ("9:15", "Breakfast", "waiter", "leave their bags by the toaster and queue")
    :pool => ("10:30", "Pool", "lifeguard", "heap their bags on one lounger and dive in")
    :market => ("11:15", "Market", "hat seller", "put their bags down to try on hats")
    :lunch => ("12:00", "Lunch", "waitress", "push their bags under the same table")
    :boat => ("13:30", "Boat trip", "skipper", "stow their bags in the bow, where they slide about")
    :beach => ("15:00", "Beach", "surf coach", "snatch up their bags as a wave comes in")
    :spa => ("16:15", "Spa", "masseur", "hang their bags on pegs in the steam")
    :tennis => ("17:00", "Tennis", "umpire", "drop their bags by the net and change ends a lot")
    :bar => ("18:30", "Sunset bar", "bartender", "forget their bags when the conga starts")
  }

  Setting { time, title, witness, mix_up }
}

// Joins words as in "Ada, Ben and Cleo".
pub fn listed(words: [Text], conjunction: Str) -> Text {
  match words {
    [] => ""
    [only] => only
    else => "{words[..words.size - 1].join(", ")} {conjunction} {words[words.size - 1]}"
  }
}

pub fn introduction(scene: Scene) -> Text {
  names = scene.party.map(guest => "{guest.first_name}")
  who = if names.is_empty() { "Five guests" } else { listed(names, "and") }
  "{who} {setting(scene.place).mix_up}."
}

// Returns who says the clue, and what they say. The wording varies by place and by guest.
pub fn quotation(clue: Clue, place: Place) -> Text {
  speaker = match clue {
    :holds(guest, _) | :lacks(guest, _) | :notices(guest, _) => "{guest.first_name}"
    :took(_, _) | :switched(_) => "The {setting(place).witness}"
  }

  options = wordings(clue)
  "{speaker}: “{options[(Int(place) + Int(clue.subject())) % options.size]}”"
}

// Names a clue by its time and its guest. An answer may share both with a remark, so it's marked.
pub fn reference(clue: Clue, place: Place) -> Text {
  kind = if clue is :took(_, _) { " (answer)" } else { "" }
  "{setting(place).time} {clue.subject().first_name}{kind}"
}

fn wordings(clue: Clue) -> List<Text> {
  match clue {
    :holds(guest, bag) if bag == guest.own_bag => [
      "There, my {bag.contents}, safe and sound.",
      "I've just checked, and this one's mine.",
    ]
    :holds(_, bag) => [
      "I'm sure I never packed the {bag.contents}.",
      "Who put the {bag.contents} in my bag?",
      "I felt for my hat, and found the {bag.contents}.",
    ]
    :lacks(guest, bag) if bag == guest.own_bag => [
      "My key doesn't fit this padlock.",
      "Whoever's bag this is, it isn't mine.",
    ]
    :lacks(_, bag) => [
      "The {bag.contents}? Not in this bag.",
      "I gave it a squeeze. No {bag.contents} in here.",
    ]
    :notices(_, :noisy) => [
      "This bag goes tick, or maybe clack.",
      "Something in here keeps clicking.",
    ]
    :notices(_, :heavy) => ["This bag weighs a ton.", "The strap is cutting into my shoulder."]
    :notices(_, :has_lenses) => [
      "Two lenses are staring out through the zip.",
      "Is that a lens glinting in there?",
    ]
    :took(guest, other) if guest == other => ["{guest.first_name} picked the same bag up again."]
    :took(guest, other) => [
      "{guest.first_name} left with the bag that {other.first_name} put down.",
    ]
    :switched(guest) => ["{guest.first_name} came with one bag and left with another."]
  }
}

// Returns what a guest's remark says of their bag, in the ledger's letters. What the staff say is
// already plain.
pub fn meaning(clue: Clue) -> Text? {
  match clue {
    :holds(_, bag) => "has {bag.letter}"
    :lacks(_, bag) => "doesn't have {bag.letter}"
    :notices(_, feature) => "has {listed(letters_with(feature), "or")}"
    :took(_, _) | :switched(_) => none
  }
}

fn letters_with(feature: Feature) -> List<Text> {
  Bag.all.filter(bag => has_feature(bag, feature)).map(bag => "{bag.letter}")
}

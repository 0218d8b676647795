// Reads a witness's words as a player would. It uses nothing from words.stet or day.stet, and has
// its own list of the guests and bags, so that it doesn't share a slip with them. A new wording
// fails the tests until its meaning is written here.
import ./cast { Guest }
import ./hands { Hands }

const names: List<Text> = ["Ada", "Ben", "Cleo", "Dev", "Eva"]

const contents: List<Text> = [
  "alarm clock", "binoculars", "castanets", "diving goggles", "encyclopedia",
]

const letters: List<Text> = ["A", "B", "C", "D", "E"]

// This guest left the scene with one of the bags that have these letters.
pub data Statement { guest: Guest, bags: Text }

pub fn Statement.is_true(self, after: Hands) -> Bool { @bags.contains(held_by(@guest, after)) }

// Reads a line such as `Ben: “This bag weighs a ton.”`, of a scene that began with `before`.
pub fn understand(quotation: Str, before: Hands) -> Statement {
  (speaker, some(speech)) = quotation.cut_text(": “") else panic("nobody says {quotation}")

  // The first guest who's named is the one that it's about, whether or not that's the speaker.
  named = quotation.replace("“", "").replace(":", "").words().filter_map(word => names.find(word))
  guest = Guest.all[named[0]]
  own = letters[named[0]]
  var sentence = copy speech.trim_suffix("”"), thing = ""
  for name in names { sentence = sentence.replace(name, "GUEST") }
  for i, content in contents {
    if sentence.contains(content) {
      (sentence, thing) = (sentence.replace(content, "THING"), letters[i])
    }
  }

  bags = if names.has(speaker) {
    bags_by_guest(sentence, own, thing)
  } else {
    bags_by_staff(sentence, held_by(Guest.all[named[named.size - 1]], before))
  }

  Statement { guest, bags }
}

fn bags_by_guest(sentence: Str, own: Str, thing: Str) -> Text {
  match sentence {
    "There, my THING, safe and sound." if thing == own => own
    "I've just checked, and this one's mine." => own
    "I'm sure I never packed the THING." if thing != own => thing
    "Who put the THING in my bag?" if thing != own => thing
    "My key doesn't fit this padlock." | "Whoever's bag this is, it isn't mine." => all_but(own)
    else => bags_by_description(sentence, thing)
  }
}

// What can be seen, heard or felt of a bag is the same whoever holds it, or two witnesses could
// disagree. So such a remark belongs here, where it's read without knowing who said it.
fn bags_by_description(sentence: Str, thing: Str) -> Text {
  match sentence {
    "I felt for my hat, and found the THING." => thing
    "The THING? Not in this bag." | "I gave it a squeeze. No THING in here." => all_but(thing)
    "This bag goes tick, or maybe clack." | "Something in here keeps clicking." => "AC"
    "This bag weighs a ton." | "The strap is cutting into my shoulder." => "BE"
    "Two lenses are staring out through the zip." | "Is that a lens glinting in there?" => "BD"
    else => panic("what does a guest mean by {sentence}")
  }
}

// `put_down` is the bag that the sentence's last guest came with.
fn bags_by_staff(sentence: Str, put_down: Str) -> Text {
  match sentence {
    "GUEST picked the same bag up again." | "GUEST left with the bag that GUEST put down." =>
      put_down
    "GUEST came with one bag and left with another." => all_but(put_down)
    else => panic("what do the staff mean by {sentence}")
  }
}

// Returns the letters that a note such as "has A or C" allows.
pub fn bags_by_note(note: Str) -> Text {
  if note.strip_prefix("doesn't have ") is some(letter) { return all_but(letter) }
  (note.strip_prefix("has ") else panic("what's meant by {note}")).replace(" or ", "")
}

fn all_but(letter: Str) -> Text { "ABCDE".replace(letter, "") }
fn held_by(guest: Guest, hands: Hands) -> Text { letters[Int(hands.bag_of(guest))] }

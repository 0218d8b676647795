// The English of the game's replies to the player's keys. The rules decide which reply she gets,
// and pass in the facts that it may mention.
import ./cast { Bag, Guest }
import ./corrections { Correction }
import ./day { Place, Scene }
import ./desk { Flaw }
import ./inquiry { AskRefusal }
import ./pencil { CrossingRefusal }
import ./pins { PinRefusal }
import ./words

// The course of a day

pub const day_begins: Str = "Each guest starts with the bag that has their initial. Press Space to go on, or ? to learn how to play."

pub fn day_ends(next_step: Str) -> Text { "That's the whole day. {next_step}" }

pub const time_to_cross_out: Str =
  "Cross out what the clues rule out, and press s when you're ready to send the owners."

pub const one_ending: Str = "Only one ending is left. Press s to send the owners to their bags."

pub fn several_endings(count: Size, can_ask: Bool) -> Text {
  endings = "It could have ended in {count} ways"
  if can_ask {
    "{endings}. Which mix-ups still matter by evening? Move to one, and press Enter to ask about it."
  } else {
    "{endings}, and you'll have to guess. Press s to send the owners."
  }
}

// Questions

// An offer to spend a question on this guest, with the answers to list and the warnings to give.
pub data Offer {
  place: Place,
  guest: Guest,
  answers: List<Guest>,
  is_early: Bool,
  is_settled: Bool,
  is_extra: Bool,
}

pub fn offer(terms: Offer) -> Text {
  witness = words.setting(terms.place).witness
  names = terms.answers.map(guest => "{guest.first_name}")
  var text = "Ask the {witness} who put down the bag that {terms.guest.first_name} picked up?\nIt was {words.listed(names, "or")}."
  if terms.is_early { text += " A later remark may tell you for free." }
  if terms.is_settled { text += " The ending is already settled." }
  if terms.is_extra { text += "\nAn extra question rules out three stars." }
  text
}

pub fn question_refused(reason: AskRefusal, guest: Guest, scene: Scene) -> Text {
  name = guest.first_name
  match reason {
    :already_known if not scene.party.has(guest) =>
      "{name} wasn't in a mix-up here. Ask about somebody in [brackets]."
    :already_known =>
      "The clues already show who put down the bag that {name} picked up. Save your question."
    :no_questions_left => "You have no questions left."
  }
}

// Hints

pub const hear_the_rest: Str = "Hear the whole day first. Remarks are free, and questions aren't."
pub const needs_luck: Str = "No question is sure to settle it now, so you may have to guess."

pub fn try_asking(guest: Guest) -> Text {
  "Try asking about {guest.first_name} here. Whatever the answer is, you'll be able to finish."
}

pub fn hint(advice: Str, is_ledger_right: Bool) -> Text {
  if is_ledger_right { "Your ledger is right. {advice}" } else { advice }
}

pub fn correction(needed: Correction, heard: [Scene]) -> Text {
  (name, letter) = (needed.crossing().guest.first_name, needed.crossing().bag.letter)
  match needed {
    :restore(_) => "You've crossed out {letter} for {name} here, but the clues don't rule it out."
    :cross_out(grounds) => {
      clues = grounds.cited.map(cited => words.reference(cited.clue, heard[cited.moment].place))
      "{name} can't have {letter} here. That follows from {clues.size.with_noun("clue", "clues")}: {words.listed(clues, "and")}."
    }
  }
}

// Pins and crossings

pub fn pin_refused(reason: PinRefusal, guest: Guest, bag: Bag) -> Text {
  denial = "{guest.first_name} can't have the {bag.contents} here"
  match reason {
    :against_the_clues => "{denial}. The clues rule it out."
    :against_other_pins => "{denial} if your other pins are right."
  }
}

// This goes in front of any other news of a clue, and is empty if she lost no pin.
pub fn pins_knocked_out(count: Int) -> Text {
  if count > 0 { "That knocks out {count.with_noun("pin", "pins")}. " } else { "" }
}

pub fn crossing_refused(reason: CrossingRefusal, guest: Guest, bag: Bag) -> Text {
  name = guest.first_name
  match reason {
    :no_mix_up_yet => "{name} has had no mix-up by then, so there's nothing to cross out."
    :not_in_cell => "{name}'s cell has no {bag.letter} to cross out."
  }
}

pub const nothing_to_undo: Str = "There's no change to your crossings to undo."

// The desk

pub const desk_is_closed: Str =
  "The desk opens in the evening. Press Space to hear the rest of the day."

pub fn sending_refused(flaw: Flaw) -> Text {
  match flaw {
    :not_sent(owner) => "{owner.first_name} still needs a room to go to."
    :shared_room(host) => "Room {host.room} has only one bag, so it needs only one visitor."
  }
}

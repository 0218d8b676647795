// A day in play, and what the player can do during it. Each kind of action has a part of its
// own, in game/. This module draws nothing.
import ./cast { Bag, Guest }
import ./corrections { Correction }
import ./day { Story }
import ./desk { Directions, Verdict }
import ./inquiry { Advice, Inquiry, Knowledge }
import ./ledger
import ./marks { Marks }
import ./notices { Offer }
import ./pencil { Crossing }
import ./pins { Pin }
import ./puzzle { Allowance, DayNumber, Level, Puzzle }
import ./questions { Question, is_in_doubt }

part game/asking, game/cursor, game/hints, game/marking, game/secrecy, game/sending, game/stars

pub type Mode =
  | reading_help
  | browsing
  | confirming  // She's about to spend a question on the cell under the cursor.
  | at_desk     // She's choosing a room for the guest that the cursor is on.
  | finished(Verdict, truth: Story)

// Everything that she can do during a day.
pub type Action =
  | step_back
  | step_forward
  | previous_guest  // The guests are the ledger's columns, and the desk's rows.
  | next_guest
  | propose_question
  | confirm_question
  | open_help
  | go_back
  | give_hint
  | toggle_mark(Bag)
  | clear_marks
  | undo_crossing
  | open_desk
  | direct_to(Guest)
  | send_owners
  | propose_giving_up
  | keep_playing

pub type Game {
  // This is private because it holds the truth, and the scenes that are still to come.
  inquiry: Inquiry,
  pub readonly mode: Mode = :browsing,
  // This isn't a mode, since she goes back to the one that she was in if she says no.
  pub readonly is_asked_to_give_up: Bool = false,
  pub readonly marks: Marks,
  pub readonly directions: Directions = Map(),
  pub readonly hints: List<Hint> = [],
  // The cursor, which is on one guest in a scene that has been heard.
  pub readonly moment: Size = 0,
  pub readonly guest: Guest = :ada,
  // A reply to the last key.
  pub readonly notice: Text = "",
}
  claim @moment < @inquiry.heard.size

pub fn Game.new(take puzzle: Puzzle, in_pencil: Bool = false) -> Game {
  claim result.is_fresh()

  Game { inquiry: Inquiry(puzzle), marks: Marks(in_pencil), notice: notices.day_begins }
}

// Nothing that she has done is left to count for or against her.
pub spec fn Game.is_fresh(self) -> Bool {
  @inquiry.heard == @inquiry.puzzle.scenes[..1]
    and @inquiry.asked.is_empty()
    and @hints.is_empty()
    and @directions.is_empty()
    and match @marks {
      :pins(pinned) => pinned.is_empty()
      :pencil(own) => own.crossings.is_empty() and own.earlier.is_empty()
    }
}

// The day's puzzle is private, but these three give nothing away.
pub fn Game.level(self) -> Level { @inquiry.puzzle.level }
pub fn Game.number(self) -> DayNumber { @inquiry.puzzle.number }
pub fn Game.allowance(self) -> Allowance? { @inquiry.puzzle.allowance }

pub fn Game.is_in_pencil(self) -> Bool { @marks is :pencil(_) }

pub fn Game.knowledge(self) -> Knowledge { @inquiry.knowledge() }

// A day has something to lose from its first mix-up, which follows check-in, until its verdict.
pub fn Game.is_under_way(self) -> Bool { @inquiry.heard.size > 1 and @mode is not :finished(_, _) }

// The screens have no other way to change a game, so what's proved of this covers every key.
pub fn Game.perform(edit self, action: Action) {
  claim @inquiry.puzzle == old @inquiry.puzzle
  claim action is :confirm_question or @inquiry.asked == old @inquiry.asked
  claim action is :confirm_question | :step_forward or @inquiry == old @inquiry

  // Her pins and rooms stay until she changes them or a clue does, and a hint is never forgotten.
  claim if old @marks is :pins(pinned) {
    action is :toggle_mark(_) | :clear_marks
      or @marks == old @marks
      or @marks == :pins(pins.surviving(pinned, @inquiry.stories()))
  }

  claim action is :direct_to(_) or identical(@directions, old @directions)
  claim action is :give_hint or @hints == old @hints
  claim every hint in old @hints { @hints.has(hint) }

  // She's in pencil for the whole day or none of it, and no clue or hint touches her crossings.
  claim @is_in_pencil() == (old self).is_in_pencil()
  claim if @is_in_pencil() {
    action is :toggle_mark(_) | :clear_marks | :undo_crossing or @marks == old @marks
  }

  // Being asked whether to give up, and saying no, changes nothing else.
  claim if action is :propose_giving_up | :keep_playing {
    identical(self, Game { ..old self, is_asked_to_give_up: action is :propose_giving_up })
  }

  match action {
    :step_back => @step_back()
    :step_forward => @step_forward()
    :previous_guest => @shift_guest(-1)
    :next_guest => @shift_guest(1)
    :propose_question => @propose_question()
    :confirm_question => @confirm_question()
    :open_help => @mode = :reading_help
    :go_back => @go_back()
    :give_hint => @give_hint()
    :toggle_mark(bag) => @toggle_mark(bag)
    :clear_marks => @clear_marks()
    :undo_crossing => @undo_crossing()
    :open_desk => @open_desk()
    :direct_to(host) => @direct_to(host)
    :send_owners => @send_owners()
    :propose_giving_up => @is_asked_to_give_up = true
    :keep_playing => @is_asked_to_give_up = false
  }
}

fn Game.go_back(edit self) {
  claim @inquiry == old @inquiry

  @mode = :browsing
  @notice.clear()
}

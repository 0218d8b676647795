// A day in play, and what the player can do during it. This module draws nothing.
import ./cast { Bag, Guest }
import ./corrections { Correction }
import ./day { Story }
import ./desk { Directions, Verdict }
import ./inquiry { Advice, Inquiry, Knowledge }
import ./ledger
import ./marks { Marks }
import ./notices { Offer }
import ./pencil { Crossing }
import ./pins { Pin }
import ./puzzle { Allowance, DayNumber, Level, Puzzle }
import ./questions { Question, is_in_doubt }

part secrecy

pub type Mode =
  | reading_help
  | browsing
  | confirming  // She's about to spend a question on the cell under the cursor.
  | at_desk     // She's choosing a room for the guest that the cursor is on.
  | finished(Verdict, truth: Story)

// Everything that she can do during a day.
pub type Action =
  | step_back
  | step_forward
  | previous_guest  // The guests are the ledger's columns, and the desk's rows.
  | next_guest
  | propose_question
  | confirm_question
  | open_help
  | go_back
  | give_hint
  | toggle_mark(Bag)
  | clear_marks
  | undo_crossing
  | open_desk
  | direct_to(Guest)
  | send_owners
  | propose_giving_up
  | keep_playing

// A piece of advice. It's the same one whichever clues are named for it.
pub type Hint = question(Question) | cross_out(Crossing) | restore(Crossing)

pub type Game {
  // This is private because it holds the truth, and the scenes that are still to come.
  inquiry: Inquiry,
  pub readonly mode: Mode = :browsing,
  // This isn't a mode, since she goes back to the one that she was in if she says no.
  pub readonly is_asked_to_give_up: Bool = false,
  pub readonly marks: Marks,
  pub readonly directions: Directions = Map(),
  pub readonly hints: List<Hint> = [],
  // The cursor, which is on one guest in a scene that has been heard.
  pub readonly moment: Size = 0,
  pub readonly guest: Guest = :ada,
  // A reply to the last key.
  pub readonly notice: Text = "",
}
  claim @moment < @inquiry.heard.size

pub fn Game.new(take puzzle: Puzzle, in_pencil: Bool = false) -> Game {
  claim result.is_fresh()

  Game { inquiry: Inquiry(puzzle), marks: Marks(in_pencil), notice: notices.day_begins }
}

// Nothing that she has done is left to count for or against her.
pub spec fn Game.is_fresh(self) -> Bool {
  @inquiry.heard == @inquiry.puzzle.scenes[..1]
    and @inquiry.asked.is_empty()
    and @hints.is_empty()
    and @directions.is_empty()
    and match @marks {
      :pins(pinned) => pinned.is_empty()
      :pencil(own) => own.crossings.is_empty() and own.earlier.is_empty()
    }
}

// The day's puzzle is private, but these three give nothing away.
pub fn Game.level(self) -> Level { @inquiry.puzzle.level }
pub fn Game.number(self) -> DayNumber { @inquiry.puzzle.number }
pub fn Game.allowance(self) -> Allowance? { @inquiry.puzzle.allowance }

pub fn Game.is_in_pencil(self) -> Bool { @marks is :pencil(_) }

pub fn Game.knowledge(self) -> Knowledge { @inquiry.knowledge() }

// A day has something to lose from its first mix-up, which follows check-in, until its verdict.
pub fn Game.is_under_way(self) -> Bool { @inquiry.heard.size > 1 and @mode is not :finished(_, _) }

pub fn Game.stars(self, verdict: Verdict) -> Size {
  spec kept_to_the_usual = @inquiry.asked.size <= @inquiry.puzzle.level.usual_questions
  claim (result == 3) == (verdict is :deduced and @hints.is_empty() and kept_to_the_usual)
  claim match verdict {
    :deduced => 2 <= result <= 3
    :lucky => result == 1
    :wrong => result == 0
  }

  match verdict {
    :deduced if @hints.is_empty() and @inquiry.extra_questions() == 0 => 3
    :deduced => 2
    :lucky => 1
    :wrong => 0
  }
}

// The screens have no other way to change a game, so what's proved of this covers every key.
pub fn Game.perform(edit self, action: Action) {
  claim @inquiry.puzzle == old @inquiry.puzzle
  claim action is :confirm_question or @inquiry.asked == old @inquiry.asked
  claim action is :confirm_question | :step_forward or @inquiry == old @inquiry

  // Her pins and rooms stay until she changes them or a clue does, and a hint is never forgotten.
  claim if old @marks is :pins(pinned) {
    action is :toggle_mark(_) | :clear_marks
      or @marks == old @marks
      or @marks == :pins(pins.surviving(pinned, @inquiry.stories()))
  }

  claim action is :direct_to(_) or identical(@directions, old @directions)
  claim action is :give_hint or @hints == old @hints
  claim every hint in old @hints { @hints.has(hint) }

  // She's in pencil for the whole day or none of it, and no clue or hint touches her crossings.
  claim @is_in_pencil() == (old self).is_in_pencil()
  claim if @is_in_pencil() {
    action is :toggle_mark(_) | :clear_marks | :undo_crossing or @marks == old @marks
  }

  // Being asked whether to give up, and saying no, changes nothing else.
  claim if action is :propose_giving_up | :keep_playing {
    identical(self, Game { ..old self, is_asked_to_give_up: action is :propose_giving_up })
  }

  match action {
    :step_back => @step_back()
    :step_forward => @step_forward()
    :previous_guest => @shift_guest(-1)
    :next_guest => @shift_guest(1)
    :propose_question => @propose_question()
    :confirm_question => @confirm_question()
    :open_help => @mode = :reading_help
    :go_back => @go_back()
    :give_hint => @give_hint()
    :toggle_mark(bag) => @toggle_mark(bag)
    :clear_marks => @clear_marks()
    :undo_crossing => @undo_crossing()
    :open_desk => @open_desk()
    :direct_to(host) => @direct_to(host)
    :send_owners => @send_owners()
    :propose_giving_up => @is_asked_to_give_up = true
    :keep_playing => @is_asked_to_give_up = false
  }
}

fn Game.step_back(edit self) {
  claim @inquiry == old @inquiry

  @notice.clear()
  if @moment > 0 { @moment -= 1 }
}

// Moves to the next scene, and plays it if it hasn't been heard yet.
fn Game.step_forward(edit self) {
  claim @inquiry.asked == old @inquiry.asked and @inquiry.puzzle == old @inquiry.puzzle
  spec next = (old @inquiry).heard.size
  claim if old @moment + 1 >= next and next < @inquiry.puzzle.scenes.size {
    @inquiry.heard == old @inquiry.heard + [@inquiry.puzzle.scenes[next]]
      and if old @marks is :pins(pinned) {
        @marks == :pins(pins.surviving(pinned, @inquiry.stories()))
      }
  } else {
    @inquiry == old @inquiry
  }

  @notice.clear()
  if @moment + 1 < @inquiry.heard.size {
    @moment += 1
    return
  }

  if not @inquiry.has_heard_all() {
    @inquiry.hear_next_scene()
    @moment += 1
    if @inquiry.heard[@moment].party.first() is some(guest) { @guest = guest }
  }

  if @inquiry.has_heard_all() { @notice = notices.day_ends(@next_step()) }
  @review_pins()
}

// The cursor wraps round from the last guest to the first.
fn Game.shift_guest(edit self, offset: Int) {
  claim @inquiry == old @inquiry

  @notice.clear()
  @guest = Guest.all[(Int(@guest) + offset).floor_mod(Guest.all.size)]
}

pub fn Game.question(self) -> Question { Question { moment: @moment, guest: @guest } }

// Offers to ask about the cell under the cursor, or says why that can't be done.
fn Game.propose_question(edit self) {
  claim @inquiry == old @inquiry and @question() == (old self).question()

  // She's offered each question that the clues leave in doubt, for as long as she has one left.
  claim @mode
    == if is_in_doubt(@question(), @inquiry.stories()) and @inquiry.questions_left() > 0 {
      :confirming
    } else {
      old @mode
    }

  if @inquiry.refusal(@question()) is some(reason) {
    @notice = notices.question_refused(reason, @guest, @inquiry.heard[@moment])
    return
  }

  @mode = :confirming
  @notice = notices.offer(@offer())
}

// In pencil, an offer applies no clue for her.
fn Game.offer(self) -> Offer {
  scene = @inquiry.heard[@moment]
  (answers, is_settled) = if @is_in_pencil() {
    (scene.party, false)
  } else {
    possible = @inquiry.stories()
    (
      @question().possible_answers(possible),
      @inquiry.has_heard_all() and ledger.is_settled(possible),
    )
  }

  Offer {
    place: scene.place,
    guest: @guest,
    answers,
    is_early: not @inquiry.has_heard_all(),
    is_settled,
    is_extra: @inquiry.is_next_question_extra(),
  }
}

fn Game.confirm_question(edit self) {
  claim @inquiry.asked == old @inquiry.asked + [(old self).question()]
  claim @inquiry.puzzle == old @inquiry.puzzle
  claim if old @marks is :pins(pinned) {
    @marks == :pins(pins.surviving(pinned, @inquiry.stories()))
  }

  claim if @marks is :pins(pinned) { pins.are_possible(pinned, @inquiry.stories()) }

  @inquiry.ask(@question()) catch _ { panic("only a question that can be asked is proposed") }
  @mode = :browsing
  @notice = if @inquiry.has_heard_all() { @next_step() } else { "" }
  @review_pins()
}

fn Game.go_back(edit self) {
  claim @inquiry == old @inquiry

  @mode = :browsing
  @notice.clear()
}

// In pencil, only a hint may count the endings or say that they're settled.
fn Game.next_step(self) -> Text {
  if not @is_in_pencil() { return @outlook() }
  notices.time_to_cross_out
}

// Says where things stand, once the whole day has been heard.
fn Game.outlook(self) -> Text {
  possible = @inquiry.stories()
  if ledger.is_settled(possible) { return notices.one_ending }
  notices.several_endings(ledger.ending_count(possible), can_ask: @inquiry.questions_left() > 0)
}

// In pencil, her ledger is put right before she's given any advice.
fn Game.give_hint(edit self) {
  claim @inquiry == old @inquiry

  // The cursor goes to the bag to put right, or else to the question that's advised, and only such
  // a hint costs a star.
  claim if @inquiry.has_heard_all()
      and @marks is :pencil(kept)
      and corrections.first_needed(@inquiry.heard, kept.crossings) is some(needed) {
    @moment == needed.crossing().moment and @guest == needed.crossing().guest and match needed {
      :restore(wrong) => is_counted_once(:restore(wrong), old @hints, @hints)
      :cross_out(found) => is_counted_once(:cross_out(found.crossing), old @hints, @hints)
    }
  } else if @inquiry.advice() is :ask(question) {
    @question() == question and is_counted_once(:question(question), old @hints, @hints)
  } else {
    @hints == old @hints
  }

  checks_ledger = @is_in_pencil() and @inquiry.has_heard_all()
  if checks_ledger
      and @marks is :pencil(own)
      and corrections.first_needed(@inquiry.heard, own.crossings) is some(correction) {
    return @point_out(correction)
  }

  advice = @inquiry.advice()
  if advice is :ask(question) {
    (@moment, @guest) = (question.moment, question.guest)
    @hints.push_unique(:question(question))
  }

  @notice = notices.hint(@advice_in_words(advice), is_ledger_right: checks_ledger)
}

spec fn is_counted_once(hint: Hint, before: [Hint], after: [Hint]) -> Bool {
  if before.has(hint) { after == before } else { after == before + [hint] }
}

fn Game.point_out(edit self, correction: Correction) {
  proved require correction.crossing().moment < @inquiry.heard.size
  claim @inquiry == old @inquiry

  crossing = correction.crossing()
  (@moment, @guest) = (crossing.moment, crossing.guest)
  @hints.push_unique(match correction {
    :restore(_) => :restore(crossing)
    :cross_out(_) => :cross_out(crossing)
  })

  @notice = notices.correction(correction, @inquiry.heard)
}

fn Game.advice_in_words(self, advice: Advice) -> Text {
  match advice {
    :hear_the_rest => notices.hear_the_rest
    :settled => @outlook()
    :needs_luck if @inquiry.questions_left() == 0 => @outlook()
    :needs_luck => notices.needs_luck
    :ask(question) => notices.try_asking(question.guest)
  }
}

// Pins this bag under the cursor, or in pencil crosses it out. Doing so again takes that back.
fn Game.toggle_mark(edit self, bag: Bag) {
  claim @inquiry == old @inquiry
  spec guess = Pin { moment: old @moment, guest: old @guest, bag }
  claim if old @marks is :pins(before) {
    @marks is :pins(after)
      and after.has(guess)
        == (not before.has(guess) and any story in @inquiry.stories() {
          pins.is_right(guess, story) and every other in before {
            pins.share_a_cell(other, guess) or pins.is_right(other, story)
          }
        })
  }

  claim if old @marks is :pins(before) {
    @marks is :pins(after) and every other: Pin {
      pins.share_a_cell(other, guess) or after.has(other) == before.has(other)
    }
  }

  @notice.clear()
  match edit @marks {
    :pins(pinned) => {
      pin = Pin { moment: @moment, guest: @guest, bag }
      if pinned.has(pin) { return pinned.retain(other => other != pin) }
      pins.place(edit pinned, pin, @inquiry.stories()) catch reason {
        @notice = notices.pin_refused(reason, @guest, bag)
      }
    }
    :pencil(own) => own.toggle(@inquiry.heard, @moment, @guest, bag) catch reason {
      @notice = notices.crossing_refused(reason, @guest, bag)
    }
  }
}

fn Game.clear_marks(edit self) {
  claim @inquiry == old @inquiry

  @notice.clear()
  match edit @marks {
    :pins(pinned) => pinned.clear()
    :pencil(own) => own.clear()
  }
}

fn Game.undo_crossing(edit self) {
  claim @inquiry == old @inquiry

  if edit @marks is :pencil(own) {
    @notice = if own.undo() { "" } else { notices.nothing_to_undo }
  }
}

// Takes out the pins that a new clue has disproved, and says so ahead of any other notice.
fn Game.review_pins(edit self) {
  claim @inquiry == old @inquiry
  claim @marks == match old @marks {
    :pins(pinned) => :pins(pins.surviving(pinned, @inquiry.stories()))
    :pencil(_) => old @marks
  }

  if edit @marks is :pins(pinned) {
    kept = pins.surviving(pinned, @inquiry.stories())
    @notice = notices.pins_knocked_out(pinned.size - kept.size) + @notice
    pinned = kept
  }
}

fn Game.open_desk(edit self) {
  claim @inquiry == old @inquiry
  claim @mode == if @inquiry.has_heard_all() { :at_desk } else { old @mode }

  if not @inquiry.has_heard_all() {
    @notice = notices.desk_is_closed
    return
  }

  @mode = :at_desk
  @guest = :ada
  @notice.clear()
}

// Sends the owner under the cursor to this guest's room, and moves on to the next owner.
fn Game.direct_to(edit self, host: Guest) {
  claim @inquiry == old @inquiry
  claim every owner: Guest {
    @directions.get(owner) == if owner == old @guest { host } else { (old @directions).get(owner) }
  }

  @directions[@guest] = host
  @shift_guest(1)
}

fn Game.send_owners(edit self) {
  // The verdict is on the rooms that she chose, and there's none until each owner has their own.
  claim identical(@directions, old @directions) and @inquiry == old @inquiry
  claim if desk.flaw(@directions) is none {
    @mode is :finished(verdict, truth)
      and verdict == desk.judge(@directions, @inquiry)
      and truth == @inquiry.puzzle.truth
  } else {
    @mode == old @mode
  }

  match desk.flaw(@directions) {
    some(flaw) => @notice = notices.sending_refused(flaw)
    none => @mode = :finished(desk.judge(@directions, @inquiry), @inquiry.puzzle.truth)
  }
}

// The offer of a question, and spending one.
part of game

pub fn Game.question(self) -> Question { Question { moment: @moment, guest: @guest } }

// Offers to ask about the cell under the cursor, or says why that can't be done.
fn Game.propose_question(edit self) {
  claim @inquiry == old @inquiry and @question() == (old self).question()

  // She's offered each question that the clues leave in doubt, for as long as she has one left.
  claim @mode
    == if is_in_doubt(@question(), @inquiry.stories()) and @inquiry.questions_left() > 0 {
      :confirming
    } else {
      old @mode
    }

  if @inquiry.refusal(@question()) is some(reason) {
    @notice = notices.question_refused(reason, @guest, @inquiry.heard[@moment])
    return
  }

  @mode = :confirming
  @notice = notices.offer(@offer())
}

// In pencil, an offer applies no clue for her.
fn Game.offer(self) -> Offer {
  scene = @inquiry.heard[@moment]
  (answers, is_settled) = if @is_in_pencil() {
    (scene.party, false)
  } else {
    possible = @inquiry.stories()
    (
      @question().possible_answers(possible),
      @inquiry.has_heard_all() and ledger.is_settled(possible),
    )
  }

  Offer {
    place: scene.place,
    guest: @guest,
    answers,
    is_early: not @inquiry.has_heard_all(),
    is_settled,
    is_extra: @inquiry.is_next_question_extra(),
  }
}

fn Game.confirm_question(edit self) {
  claim @inquiry.asked == old @inquiry.asked + [(old self).question()]
  claim @inquiry.puzzle == old @inquiry.puzzle
  claim if old @marks is :pins(pinned) {
    @marks == :pins(pins.surviving(pinned, @inquiry.stories()))
  }

  claim if @marks is :pins(pinned) { pins.are_possible(pinned, @inquiry.stories()) }

  @inquiry.ask(@question()) catch _ { panic("only a question that can be asked is proposed") }
  @mode = :browsing
  @notice = if @inquiry.has_heard_all() { @next_step() } else { "" }
  @review_pins()
}

// Hints, and what she's told to do next once the day is heard.
part of game

// A piece of advice. It's the same one whichever clues are named for it.
pub type Hint = question(Question) | cross_out(Crossing) | restore(Crossing)

// In pencil, her ledger is put right before she's given any advice.
fn Game.give_hint(edit self) {
  claim @inquiry == old @inquiry

  // The cursor goes to the bag to put right, or else to the question that's advised, and only such
  // a hint costs a star.
  claim if @inquiry.has_heard_all()
      and @marks is :pencil(kept)
      and corrections.first_needed(@inquiry.heard, kept.crossings) is some(needed) {
    @moment == needed.crossing().moment and @guest == needed.crossing().guest and match needed {
      :restore(wrong) => is_counted_once(:restore(wrong), old @hints, @hints)
      :cross_out(found) => is_counted_once(:cross_out(found.crossing), old @hints, @hints)
    }
  } else if @inquiry.advice() is :ask(question) {
    @question() == question and is_counted_once(:question(question), old @hints, @hints)
  } else {
    @hints == old @hints
  }

  checks_ledger = @is_in_pencil() and @inquiry.has_heard_all()
  if checks_ledger
      and @marks is :pencil(own)
      and corrections.first_needed(@inquiry.heard, own.crossings) is some(correction) {
    return @point_out(correction)
  }

  advice = @inquiry.advice()
  if advice is :ask(question) {
    (@moment, @guest) = (question.moment, question.guest)
    @hints.push_unique(:question(question))
  }

  @notice = notices.hint(@advice_in_words(advice), is_ledger_right: checks_ledger)
}

spec fn is_counted_once(hint: Hint, before: [Hint], after: [Hint]) -> Bool {
  if before.has(hint) { after == before } else { after == before + [hint] }
}

fn Game.point_out(edit self, correction: Correction) {
  proved require correction.crossing().moment < @inquiry.heard.size
  claim @inquiry == old @inquiry

  crossing = correction.crossing()
  (@moment, @guest) = (crossing.moment, crossing.guest)
  @hints.push_unique(match correction {
    :restore(_) => :restore(crossing)
    :cross_out(_) => :cross_out(crossing)
  })

  @notice = notices.correction(correction, @inquiry.heard)
}

fn Game.advice_in_words(self, advice: Advice) -> Text {
  match advice {
    :hear_the_rest => notices.hear_the_rest
    :settled => @outlook()
    :needs_luck if @inquiry.questions_left() == 0 => @outlook()
    :needs_luck => notices.needs_luck
    :ask(question) => notices.try_asking(question.guest)
  }
}

// In pencil, only a hint may count the endings or say that they're settled.
fn Game.next_step(self) -> Text {
  if @is_in_pencil() { notices.time_to_cross_out } else { @outlook() }
}

// Says where things stand, once the whole day has been heard.
fn Game.outlook(self) -> Text {
  possible = @inquiry.stories()
  if ledger.is_settled(possible) { return notices.one_ending }
  notices.several_endings(ledger.ending_count(possible), can_ask: @inquiry.questions_left() > 0)
}

// Reads the game's replies as a player would, and checks each clause against the stories that fit
// the clues. A new clause fails the tests until its meaning is written here.
import ./cast { Guest }
import ./day { hands_before }
import ./game { Game }
import ./keys { right, up }
import ./ledger
import ./player { Player }
import ./puzzle { Level, Puzzle }
import ./questions { open_questions }
import ./samples { day_at }

// GUEST stands for the guest under the cursor, and COUNT for the number of endings.
fn is_true(clause: Str, game: Game) -> Bool {
  (moment, guest, stories) = (game.moment, game.guest, game.inquiry.stories())
  (party, allowed) = (game.inquiry.heard[moment].party, game.inquiry.questions_left())
  endings = ledger.ending_count(stories)
  match clause {
    "GUEST wasn't in a mix-up here" => not party.has(guest)
    "The clues already show who put down the bag that GUEST picked up" => party.has(guest)
      and Guest.all.any(giver => stories.all(story => {
        hands_before(story, moment).bag_of(giver) == story[moment].bag_of(guest)
      }))
    "Ask about somebody in [brackets]" | "Save your question" => allowed > 0
    "You have no questions left" => allowed == 0
    "Only one ending is left" => endings == 1
    "It could have ended in COUNT ways" => endings > 1
    "and you'll have to guess" => endings > 1 and allowed == 0
    "Press s to send the owners" | "Press s to send the owners to their bags" =>
      game.inquiry.has_heard_all()
    "Try asking about GUEST here" | "Whatever the answer is" =>
      allowed > 0 and game.question().is_open(stories)
    "you'll be able to finish" => game.question().is_sound(stories, allowed)
    "No question is sure to settle it now" | "so you may have to guess" =>
      not questions.can_settle(stories, allowed)
    else => panic("what does the game mean by {clause}")
  }
}

fn expect_true_reply(game: Game) {
  endings = ledger.ending_count(game.inquiry.stories())
  reply = game.notice.replace(game.guest.first_name, "GUEST").replace(" {endings} ", " COUNT ")
  clauses = reply.replace(", ", ". ").trim_suffix(".").split_text(". ")
  expect clauses.filter(clause => not is_true(clause, game)) == []
}

test "in every cell, what's said of a question that's refused is true" {
  puzzle = day_at(each(Level.all))
  answers = each(0..=puzzle.level.usual_questions)
  to_last_scene = " ".repeat(puzzle.level.meetings)
  var player = Player(puzzle)
  _ = player.press(to_last_scene + "h\ry".repeat(answers) + to_last_scene)
  for _ in puzzle.scenes {
    for _ in Guest.all {
      _ = player.press("\r")
      if player.game().mode is not :confirming { expect_true_reply(player.game()) }
      _ = player.press("n{right}")
    }

    _ = player.press(up)
  }
}

// Takes a hint now, and after every run of questions that she could go on to ask.
fn expect_true_hints(game: Game) {
  var hinted = copy game
  hinted.perform(:give_hint)
  expect_true_reply(hinted)
  if game.inquiry.questions_left() == 0 { return }
  for question in open_questions(game.inquiry.stories()) {
    var answered = copy game
    while answered.moment != question.moment {
      answered.perform(if answered.moment < question.moment { :step_forward } else { :step_back })
    }

    while answered.guest != question.guest { answered.perform(:next_guest) }
    answered.perform(:confirm_question)
    expect_true_hints(answered)
  }
}

test "whatever she has asked, what a hint says is true" {
  var game = Game(Puzzle.generate(each(Level.all), each(11, 12, 13)))
  while not game.inquiry.has_heard_all() { game.perform(:step_forward) }
  expect_true_hints(game)
}

test "with more or fewer questions than usual, what a hint says is still true" {
  (level, allowance) =
    each((Level.trainee, 9), (Level.clerk, 1), (Level.clerk, 3), (Level.manager, 2))
  var game = Game(day_at(level).with_allowance(allowance))
  while not game.inquiry.has_heard_all() { game.perform(:step_forward) }
  expect_true_hints(game)
}
